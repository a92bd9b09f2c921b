.lanes { display: grid; gap: 0.5rem; margin: 0; padding: 0; list-style: none; }

.lane {
  --symbol: 2.1rem;
  position: relative;
  display: grid;
  grid-template: "who pattern cards odds" / minmax(0, 8rem) 1fr auto 4.75rem;
  align-items: center;
  gap: 0 0.6rem;
  min-height: 5.75rem;
  margin: 0;
  padding: 0.4rem 0.9rem;
  overflow: hidden;
  border-radius: var(--radius);
  background: var(--panel);
  transition: background 400ms;
}

.won { background: color-mix(in srgb, var(--seat) 20%, var(--panel)); box-shadow: inset 0 0 0 2px var(--seat); }
.struck { animation: struck 1200ms; }

@keyframes struck {
  from { background: color-mix(in srgb, var(--seat) 45%, var(--panel)); }
}

.who { grid-area: who; display: grid; }
.name { overflow: hidden; color: var(--seat); font: 700 1.1rem / 1.3 var(--font-heading); text-overflow: ellipsis; white-space: nowrap; }
.purse, .fraction, .caveat { color: var(--muted-foreground); font-size: 0.85rem; }

/* The room beneath a pattern is for what a held card would do. */
.pattern { grid-area: pattern; display: flex; gap: 0.5rem; margin-bottom: 1.4rem; }
.blank { width: var(--symbol); height: var(--symbol); border: 2px dashed var(--line); border-radius: 50%; }

.odds { grid-area: odds; display: grid; justify-items: end; white-space: nowrap; }
.percent { color: var(--seat); font: 700 1.6rem / 1.1 var(--font-heading); }
.fraction, .caveat { font-size: 0.75rem; line-height: 1.25; }
.bar { position: absolute; bottom: 0; left: 0; height: 4px; background: var(--seat); transition: width 450ms ease; }

@media (max-width: 600px) {
  .lane {
    --symbol: 1.9rem;
    grid-template: "who odds" "pattern cards" / 1fr auto;
    gap: 0.35rem 0.5rem;
    padding: 0.5rem 0.75rem 0.7rem;
  }

  .who { display: flex; align-items: baseline; gap: 0.5rem; min-width: 0; }
  .odds { justify-content: end; align-items: center; column-gap: 0.5rem; }
  .percent { grid-area: 1 / 2 / 3; font-size: 1.3rem; }
  .fraction, .caveat { line-height: 0.95; }
  .fraction:last-child { grid-row: 1 / 3; }
  .pattern { align-self: start; gap: 0.4rem; margin-bottom: 1.8rem; }

  /* Four symbols and two more to choose from would push the cards out of the lane. */
  .pattern:has(> :global(.target:nth-child(6))) { align-items: center; gap: 0.3rem; }
  .pattern:has(> :global(.target:nth-child(6))) > :global(.symbol) { --symbol: 1.35rem; }
}
