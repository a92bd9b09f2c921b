.baize {
  display: grid;
  grid-template: "toss call" 1fr "toss action" auto "below below" auto / 10rem 1fr;
  gap: 0.6rem 1.5rem;
}

.toss { grid-area: toss; align-self: center; }
.call { grid-area: call; min-height: 7.25rem; align-content: center; }

.action { grid-area: action; display: flex; align-items: center; justify-content: space-between; gap: 0.75rem; }
#main { min-width: 11rem; min-height: 3rem; font-size: 1.1rem; font-weight: 700; }
.pot b { display: inline-block; animation: swell 400ms; }

.choices, .flips { grid-area: below; margin-top: 0.5rem; }
.choices { --symbol: 1.6rem; display: grid; grid-template-columns: repeat(4, minmax(0, 1fr)); gap: 0.5rem; }

.choice {
  display: grid;
  justify-content: center;
  justify-items: center;
  gap: 0.15rem;
  padding: 0.5rem 0.25rem 0.3rem;
  border-radius: var(--radius);
  background: var(--panel);
  opacity: 1;
}

.choice:enabled:hover { box-shadow: inset 0 0 0 2px var(--line); }
.choice[aria-pressed="true"]:enabled { background: color-mix(in srgb, var(--seat) 16%, var(--panel)); box-shadow: inset 0 0 0 2px var(--seat); }
.note { max-width: 100%; overflow: hidden; font-size: 0.9rem; font-weight: 700; text-overflow: ellipsis; white-space: nowrap; }
.taken { background: none; box-shadow: inset 0 0 0 1px var(--line); }
.taken :global(.symbols) { opacity: 0.45; }
.taken .note { color: var(--seat); font-weight: 400; }

.flips { --symbol: 1.9rem; min-height: 3.4rem; align-content: center; padding: 0.15rem 0.45rem; border-radius: var(--radius); box-shadow: inset 0 0 0 1px var(--line); }
.flips p { margin: 0; padding: 0.45rem; color: var(--muted-foreground); }
ol { display: flex; flex-wrap: wrap; gap: 0.55rem; margin: 0; padding: 0.45rem; list-style: none; }

/* The last two rows show, and the earlier ones scroll. */
#strip {
  display: flex;
  flex-direction: column-reverse;
  max-height: calc(2 * (var(--symbol) + 0.45rem) + 0.55rem);
  overflow: hidden auto;
  scrollbar-color: var(--muted-foreground) transparent;
  scrollbar-width: thin;
}

li { display: flex; margin: 0; animation: swell 350ms; }

@keyframes swell { from { transform: scale(1.4); } }

@media (max-width: 600px) {
  .baize { grid-template: "toss call" "action action" "below below" / 6rem 1fr; gap: 0.5rem 1rem; }
  .choices { --symbol: 1.35rem; gap: 0.35rem; }
  .note { font-size: 0.8rem; }
  .flips { --symbol: 1.6rem; min-height: 2.9rem; }
  .flips p { font-size: 0.9rem; }
}
