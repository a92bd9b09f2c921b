.help { --symbol: 1.3rem; width: min(42rem, 100vw - 1.5rem); max-width: none; font-size: 0.95rem; }
h2 { outline: none; }
b { color: var(--heads); }
li + li { margin-top: 0.3rem; }
.help :global(.shortcuts) { font-size: 0.85rem; }
