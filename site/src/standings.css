.standings { padding: 0.4rem 1rem; }
b { color: var(--seat); font: 700 1.1rem var(--font-heading); }

@media (max-width: 600px) {
  .standings { padding-inline: 0.6rem; }
  b { font-size: 0.9rem; }
  .standings :global(:is(th, td)) { padding-inline: 0.2rem; font-size: 0.8rem; }
}
