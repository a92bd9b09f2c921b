header { --symbol: 1.4rem; display: flex; flex-wrap: wrap; align-items: center; justify-content: space-between; gap: 0 1rem; min-height: 2.1rem; margin-bottom: 0.3rem; }
h2 { display: flex; flex-wrap: wrap; align-items: center; gap: 0.4rem; margin: 0; outline: none; }
h2 :global(.symbols) { flex-wrap: wrap; }
p { margin: 0; color: var(--muted-foreground); font-size: 0.85rem; }
.waiting { display: grid; place-items: center; aspect-ratio: 640 / 470; font-size: 1rem; text-align: center; }

svg { display: block; width: 100%; }
.tree { animation: grow 600ms ease-out; }
.fork { transition: opacity 500ms; }
.missed { opacity: 0.25; }
.ribbon { fill: var(--seat); opacity: 0.36; transition: opacity 150ms; }
.fork:has(.node:hover, .node:focus-visible) .ribbon { opacity: 0.7; }
.node[role="button"] { cursor: pointer; }
.stripe rect { fill: var(--seat); stroke: var(--panel); stroke-width: 0.8; }

text { dominant-baseline: central; text-anchor: middle; }
.owner, .share { fill: #10201b; font-size: 11.5px; font-weight: 700; }
.owner { color: #10201b; text-align: center; }
.owner, .ending { line-height: 18px; white-space: pre; }
.shrinks { overflow: hidden; text-overflow: ellipsis; }
.large { font: 700 18px var(--font-heading); }
.coin text { font: 700 12px var(--font-heading); }
.coin circle { stroke: #96582d; stroke-width: 1.5; }
.coin-heads circle, .coin-tails text { fill: var(--heads); }
.coin-tails circle, .coin-heads text { fill: var(--tails); }
.ending { display: flex; padding-left: 6px; color: var(--muted-foreground); font-size: 12px; }
.ending.won { color: var(--seat); font-size: 13px; font-weight: 700; }
.ending.won.level { color: var(--foreground); }

@keyframes grow {
  from { clip-path: inset(0 86% 0 0); }
  to { clip-path: inset(0); }
}
