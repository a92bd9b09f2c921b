.finale { display: grid; grid-template-columns: minmax(0, 1fr) minmax(0, 1fr); align-items: center; gap: 1.1rem 1.5rem; }
.verdict { display: grid; grid-template-columns: 10rem 1fr; align-items: center; gap: 1.5rem; }
.verdict h2 { margin: 0 0 0.4rem; font-size: 2.3rem; line-height: 1.1; outline: none; overflow-wrap: anywhere; }
.tally { color: var(--muted-foreground); font-size: 1.1rem; }
.again { grid-column: 1 / -1; display: flex; flex-wrap: wrap; align-items: center; justify-content: center; gap: 0.5rem 1rem; }
.again p { color: var(--muted-foreground); }
.again button { min-width: 11rem; min-height: 3rem; font-size: 1.1rem; font-weight: 700; }

.reckoning .panel { display: grid; grid-template-columns: minmax(0, 3fr) minmax(0, 2fr); align-items: center; gap: 1rem 2rem; }
.luckiest { margin-bottom: 0.5rem; font: 700 1.2rem var(--font-heading); }
.legend { color: var(--muted-foreground); font-size: 0.9rem; }
dl { display: grid; grid-template-columns: auto 1fr; gap: 0.15rem 0.75rem; margin: 0.5rem 0 0; }
dt { color: var(--foreground); font-size: inherit; font-weight: 700; }
dd { margin: 0; }

.reversals, .reckoning { grid-column: 1 / -1; }
:is(.reversals, .reckoning) h2 { margin: 0 0 0.75rem; font-size: 1.6rem; }
ol { display: grid; grid-template-columns: repeat(3, minmax(0, 1fr)); gap: 1rem; margin: 0; padding: 0; list-style: none; }
li { display: flex; flex-direction: column; gap: 0.5rem; border-top: 4px solid var(--seat); animation: rise 600ms backwards; }
li:nth-child(2) { animation-delay: 200ms; }
li:nth-child(3) { animation-delay: 400ms; }
li button { align-self: start; margin-top: auto; }
h3 { display: flex; flex-wrap: wrap; justify-content: space-between; gap: 0 1rem; margin: 0; color: var(--seat); font-size: 1.6rem; line-height: 1.1; }
p { margin: 0; }
.when, .turn { color: var(--muted-foreground); font-size: 0.9rem; }
.turn::before { content: "The turning point"; display: block; color: var(--seat); font-weight: 700; }

@keyframes rise { from { opacity: 0; translate: 0 1rem; } }

@media (max-width: 1100px) {
  .finale, ol, .reckoning .panel { grid-template-columns: minmax(0, 1fr); }
}

@media (max-width: 600px) {
  .verdict { grid-template-columns: 6rem 1fr; gap: 1rem; }
  .verdict h2 { font-size: 1.5rem; }
  :is(.reversals, .reckoning) h2, h3 { font-size: 1.35rem; }
}
