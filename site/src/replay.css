.replays { display: flex; flex-wrap: wrap; align-items: center; gap: 0.3rem; }
.replays span { margin-right: 0.2rem; color: var(--muted-foreground); }
.replays button { width: 2.3rem; padding-inline: 0; font-weight: 700; }

/* This is as tall as its longest words, so that the controls hold still from moment to moment. */
.moment { display: flex; align-items: center; justify-content: space-between; gap: 1rem; min-height: 6rem; outline: none; }
.reckoning h2 { margin: 0 0 0.3rem; }

.controls { display: flex; gap: 0.4rem; }
.controls button { flex: 1; min-height: 3rem; padding-inline: 0; font-size: 1.3rem; }
.controls button:not(.primary) { background: var(--panel); box-shadow: inset 0 0 0 1px var(--line); }
.controls .primary { flex: none; padding-inline: 0.9rem; font-size: 1rem; font-weight: 700; }

/* In one column the diagram is far down the page, so the controls stay in reach. */
@media (max-width: 1100px) {
  .replay { padding-bottom: 4rem; }
  .controls { position: fixed; inset: auto 0 0; z-index: 1; padding: 0.5rem max(0.75rem, 50% - 21.5rem); background: var(--popover); }
}
