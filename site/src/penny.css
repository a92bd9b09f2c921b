.stage { perspective: 700px; }
.arc, .penny { transform-style: preserve-3d; }
.penny { position: relative; aspect-ratio: 1; }
.penny.shows-tails { transform: rotateX(180deg); }

.face {
  position: absolute;
  inset: 0;
  width: 100%;
  height: 100%;
  border-radius: 50%;
  backface-visibility: hidden;
  background:
    radial-gradient(circle at 78% 82%, #4f8a7355, transparent 34%),
    radial-gradient(circle at 32% 26%, #f3bd8a, #c67c45 48%, #7b4222);
  box-shadow: 0 8px 22px #0008;
}

.face-tails { transform: rotateX(180deg); }
.rim { fill: none; stroke: #6c3a1d; stroke-width: 6; }
.beads { fill: none; stroke: #6c3a1d; stroke-width: 2.6; stroke-dasharray: 0 5.2; stroke-linecap: round; }
text { font: 700 16px var(--font-heading); letter-spacing: 1.5px; text-anchor: middle; fill: #552b12; }
.relief { fill: #dc9c66; stroke: #6c3a1d; stroke-width: 1.4; stroke-linejoin: round; filter: drop-shadow(1.5px 2px 1px #4a240f99); }
.engraved { fill: none; stroke-linecap: round; }

/* These last as long as spin_time in session.stet. */
@media (prefers-reduced-motion: no-preference) {
  .in-air { animation: arc 400ms cubic-bezier(0.2, 0.7, 0.4, 1) 2 alternate; }
  .to-heads { animation: to-heads 800ms cubic-bezier(0.3, 0.4, 0.6, 1) forwards; }
  .to-tails { animation: to-tails 800ms cubic-bezier(0.3, 0.4, 0.6, 1) forwards; }
}

@keyframes arc { to { transform: translateY(-22px) scale(1.16); } }
@keyframes to-heads { to { transform: rotateX(1440deg); } }
@keyframes to-tails { to { transform: rotateX(1260deg); } }

.symbols { display: inline-flex; gap: 2px; }

.symbol {
  display: inline-grid;
  flex: none;
  place-items: center;
  width: var(--symbol, 2rem);
  height: var(--symbol, 2rem);
  border-radius: 50%;
  font: 700 calc(var(--symbol, 2rem) * 0.54) / 1 var(--font-heading);
  transition: outline-color 250ms;
  outline: 2.5px solid transparent;
  outline-offset: 1.5px;
}

.symbol-heads { background: var(--heads); color: var(--tails); box-shadow: inset 0 0 0 2px #b9733f; }
.symbol-tails { background: var(--tails); color: var(--heads); box-shadow: inset 0 0 0 2px #96582d; }
.lit { outline-color: var(--seat, var(--foreground)); }
