b { color: var(--seat); font: 700 1rem var(--font-heading); }

.ledger > :global(div) { margin-inline: 0; padding-inline: 0; }
.ledger :global(:is(th, td)) { padding-inline: 0.3rem; }
.ledger :global(:is(th, th *)) { white-space: normal; }
.ledger :global(td:last-child) { font-weight: 700; }

/* A phone has room for the six figures only if each name has a line of its own. */
@media (max-width: 600px) {
  .ledger :global(tr) { display: grid; grid-template-columns: repeat(6, minmax(min-content, 1fr)); }
  .ledger :global(colgroup) { display: none; }
  .ledger :global(:is(th, td)) { height: auto; padding: 0.2rem 0.1rem; font-size: 0.75rem; align-content: end; }
  .ledger :global(th:first-child) { position: absolute; clip-path: inset(50%); }
  .ledger :global(td:first-child) { grid-column: 1 / -1; padding-bottom: 0; border-bottom: 0; }
}
