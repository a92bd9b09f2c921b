header { display: flex; flex-wrap: wrap; align-items: baseline; justify-content: space-between; gap: 0 1rem; }
h2 { margin: 0; }
p { margin: 0; color: var(--muted-foreground); font-size: 0.85rem; }
ul { --symbol: 1.3rem; display: grid; grid-template-columns: repeat(auto-fit, minmax(4.25rem, 1fr)); gap: 0.6rem 0.25rem; margin: 0.6rem 0 0; padding: 0; list-style: none; }
li { display: grid; justify-items: center; gap: 0.3rem; margin: 0; color: var(--seat); }
li.losing { color: var(--muted-foreground); }

.gauge { position: relative; display: flex; align-items: end; width: 2.5rem; height: 4.5rem; background: var(--muted); }
.gauge span { width: 100%; background: currentColor; transition: height 300ms; }
.losing .gauge span { opacity: 0.5; }

/* This line marks an even chance. */
.gauge::after { content: ""; position: absolute; inset: 50% -0.4rem auto; border-top: 1px dashed var(--foreground); }
