@import "stet/look";

@palette { color: #e9a56b; gray: warm }

/* A card table in a back room: green baize, copper and chalk. */
:root {
  --radius: 10px;
  --font-size: 16px;
  --font-heading: "Iowan Old Style", "Palatino Linotype", Palatino, Charter, "Liberation Serif", serif;
  --baize: #12372e;
  --panel: #0b241e;
  --line: #3b6156;
  --heads: #f2b983;
  --tails: #40220f;
}

html { background: var(--baize); }
body { background: radial-gradient(ellipse 80% 38rem at 22% 6rem, #1e5243, transparent) no-repeat; }

.app {
  --background: var(--panel);
  --card: var(--panel);
  --popover: #081b16;
  --foreground: #f4eddd;
  --muted-foreground: #b0c6ba;
  --muted: #143229;
  --secondary: #1f4a3e;
  --accent: #2a5a4c;
  --border: var(--line);
  --primary: var(--heads);
  --primary-foreground: var(--tails);
  max-width: 86rem;
  min-height: 100dvh;
  margin: 0 auto;
  padding: 0 1.5rem 1.5rem;
  background: none;
  color: var(--foreground);
}

.seat-0 { --seat: #f7dc6f; }
.seat-1 { --seat: #f4857c; }
.seat-2 { --seat: #6cc5ee; }
.seat-3 { --seat: #c6a4f7; }

.app > header { display: flex; flex-wrap: wrap; align-items: center; gap: 0 0.25rem; padding: 0.9rem 0; }
h2, h3 { font-family: var(--font-heading); letter-spacing: 0; }
h1 { margin: 0 1rem 0 0; color: var(--heads); font-size: 1.7rem; font-style: italic; }
.round { margin: 0 auto 0 0; color: var(--muted-foreground); }
.tools { display: flex; align-items: center; gap: 0.25rem; }

.board { display: grid; grid-template-columns: minmax(38rem, 5fr) minmax(0, 6fr); align-items: start; gap: 1.5rem; }
.side { display: grid; grid-template-columns: minmax(0, 1fr); gap: 0.9rem; }
.panel { margin: 0; padding: 0.75rem 1rem 1rem; border-radius: var(--radius); background: var(--panel); }
.panel h2 { font-size: 1.2rem; }

/* The headline and the pot, at the table and in a replay. */
.call h2 { margin: 0 0 0.2rem; font-size: 1.65rem; line-height: 1.15; overflow-wrap: anywhere; }
.call p, .pot { margin: 0; color: var(--muted-foreground); }
.pot { white-space: nowrap; }
.pot b { color: var(--heads); font: 700 2.1rem / 1 var(--font-heading); }

/* A data table whose columns take only the room that they need, so that seven fit even a phone.
   The widget sets its widths inline, which only !important can override. */
.snug { min-width: 0; }
.snug table { width: 100%; min-width: 0 !important; table-layout: auto; }
.snug :is(col, th) { width: auto !important; }
.snug :is(tr, th, td) { --row-background: var(--panel); background: var(--panel); }

@media (max-width: 1100px) {
  .app { max-width: 46rem; }
  html:has(.replay) { scroll-padding-bottom: 4.5rem; }
  .board { grid-template-columns: minmax(0, 1fr); gap: 0.9rem; }
}

@media (max-width: 600px) {
  .app { padding: 0 0.75rem 1rem; }
  .app > header { padding: 0.6rem 0 0.2rem; }
  h1 { width: 100%; font-size: 1.45rem; }
  .round { font-size: 0.9rem; }
  .tools button:not(.icon) { padding-inline: 0.3rem; }
  .call h2 { font-size: 1.25rem; }
  .call p, .pot { font-size: 0.9rem; }
}

@media (prefers-reduced-motion: reduce) {
  * { animation: none !important; transition: none !important; }
}
