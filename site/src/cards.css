.hand { grid-area: cards; display: grid; grid-template-columns: auto auto; justify-content: end; gap: 0.1rem 0.4rem; }
.price { grid-column: 1 / -1; color: var(--muted-foreground); font-size: 0.75rem; line-height: 1.1; text-align: center; white-space: nowrap; }

.take-back { grid-column: 1 / -1; min-height: 2.25rem; margin-top: 0.25rem; padding-inline: 0; background: none; color: var(--seat); font-weight: 700; box-shadow: inset 0 0 0 1px var(--seat); }
.take-back:hover { background: var(--secondary); }

.pile {
  position: relative;
  display: grid;
  place-content: center;
  justify-items: center;
  gap: 1px;
  width: 3.55rem;
  height: 4.1rem;
  padding: 0;
  border-radius: 6px;
  background: var(--foreground);
  color: var(--tails);
  font-size: 1.1rem;
  line-height: 1.1;
  box-shadow: 0 2px 6px #0007;
  transition: transform 150ms, opacity 200ms;
}

.count { font-size: 0.8rem; font-weight: 700; }
.title { font-size: 0.66rem; font-weight: 700; }
.pile:disabled { opacity: 0.5; }
.pile:enabled:hover { transform: translateY(-3px); }
.pile[aria-pressed="true"]:enabled { background: var(--seat); transform: translateY(-3px) rotate(-5deg); }
.theirs, .pile.spent { background: none; color: var(--muted-foreground); box-shadow: inset 0 0 0 1px var(--line); }
.pile.spent { opacity: 0.4; }

/* A card that rises still covers its old place, or it would leave the mouse and drop again. */
.pile:enabled:hover::after { content: ""; position: absolute; inset: 0 0 -3px; }

.target { position: relative; display: flex; flex: none; padding: 0; border-radius: 50%; }
.target :global(.symbol) { transition: scale 120ms; }
.target:hover :global(.symbol) { scale: 1.12; }
.extra :global(.symbol) { outline: 2px dashed var(--muted-foreground); opacity: 0.8; }
.effect { position: absolute; top: calc(100% + 4px); left: 50%; translate: -50%; display: grid; justify-items: center; font-size: 0.75rem; line-height: 1.2; white-space: nowrap; }
.gain { padding: 0 3px; border-radius: 4px; color: var(--muted-foreground); }
.worth { color: var(--seat); font-size: 0.7rem; }
.better .gain { background: var(--seat); color: var(--panel); font-weight: 700; }

@media (max-width: 600px) {
  .hand { align-self: start; column-gap: 0.3rem; }
  .pile { grid-template-columns: auto auto; gap: 2px 3px; align-items: center; width: 3.3rem; height: 2.75rem; font-size: 0.9rem; }
  .title { grid-column: 1 / -1; }
}
