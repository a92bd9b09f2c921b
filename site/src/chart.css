.chart { display: block; width: 100%; }
.level { stroke: var(--line); stroke-dasharray: 2 4; }
text { dominant-baseline: central; }
.scale { fill: var(--muted-foreground); font-size: 11px; text-anchor: end; }
.toss { fill: var(--heads); font: 700 14px var(--font-heading); text-anchor: middle; }
.played, circle { fill: var(--seat); }
polyline { fill: none; stroke: var(--seat); stroke-linecap: round; stroke-linejoin: round; }

/* Each line is thinner than the one beneath it, so that equal chances all show. */
.line.seat-0 { stroke-width: 4.5; }
.line.seat-1 { stroke-width: 3; }
.line.seat-2 { stroke-width: 2; }
.line.seat-3 { stroke-width: 1.25; }
.line.faint { opacity: 0.4; stroke-width: 2; }
.faint circle { display: none; }
.featured { stroke-width: 4; }
