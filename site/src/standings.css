b { color: var(--seat); font: 700 1.1rem var(--font-heading); }
.standings { min-width: 0; padding: 0.5rem; }

@media (max-width: 600px) {
  b { font-size: 0.9rem; }
  .standings :global(td), .standings :global(th) { padding-inline: 0.25rem; font-size: 0.8rem; }
}
