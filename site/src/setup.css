h2, .notice { margin: 0; }
.person { display: flex; gap: 0.5rem; width: 100%; }
.person input { flex: 1; min-width: 0; }
fieldset { display: grid; justify-items: start; gap: 0.5rem; }
small { color: var(--muted-foreground); }
.notice { min-height: 1.5em; font-size: 0.9rem; }
