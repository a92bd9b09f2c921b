h2 { margin: 0 0 0.3rem; }
dl { display: grid; grid-template-columns: fit-content(40%) 1fr; align-items: baseline; gap: 0.2rem 0.9rem; margin: 0; }
dt { color: var(--seat); font: 700 1rem var(--font-heading); overflow-wrap: anywhere; }
dd { margin: 0; font-size: 0.9rem; }
p { margin: 0.4rem 0 0; color: var(--muted-foreground); font-size: 0.9rem; }
