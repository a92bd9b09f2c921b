<svg xmlns="http://www.w3.org/2000/svg" viewBox="0 0 32 32">
  <circle cx="16" cy="16" r="14.5" fill="#e3a268" stroke="#6c3a1d" stroke-width="3"/>
  <path d="M11 9v14M21 9v14M11 16h10" stroke="#40220f" stroke-width="3.5"/>
</svg>
