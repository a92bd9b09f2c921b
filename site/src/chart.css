.chart { display: block; width: 100%; }
.level { stroke: var(--line); stroke-dasharray: 2 4; }
.mark { stroke: var(--foreground); stroke-width: 2; }
text { dominant-baseline: central; }
.scale { fill: var(--muted-foreground); font-size: 11px; text-anchor: end; }
.toss { fill: var(--heads); font: 700 14px var(--font-heading); text-anchor: middle; }
.played, circle { fill: var(--seat); }
polyline { fill: none; stroke: var(--seat); stroke-linecap: round; stroke-linejoin: round; }

.line.faint { opacity: 0.4; stroke-width: 3; }
.faint circle { display: none; }
.featured { stroke-width: 4; }
