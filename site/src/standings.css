.standings { min-width: 0; padding: 0.4rem 1rem; }
b { color: var(--seat); font: 700 1.1rem var(--font-heading); }

/* Seven short columns fit even a phone, if they take only the room that they need. */
.standings :global(table) { width: 100%; min-width: 0 !important; table-layout: auto; }
.standings :global(:is(col, th)) { width: auto !important; }
.standings :global(:is(tr, th, td)) { --row-background: var(--panel); background: var(--panel); }

@media (max-width: 600px) {
  .standings { padding-inline: 0.6rem; }
  b { font-size: 0.9rem; }
  .standings :global(:is(th, td)) { padding-inline: 0.2rem; font-size: 0.8rem; }
}
