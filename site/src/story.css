h2 { margin: 0 0 0.2rem; font-size: 1.2rem; }
ol { margin: 0; padding: 0; font-size: 0.9rem; list-style: none; }
li { display: flex; align-items: baseline; gap: 0.6rem; margin: 0.2rem 0 0; }
li::before { content: ""; flex: none; width: 9px; height: 13px; border-radius: 2px; background: var(--seat); translate: 0 1px; }
b { margin-left: auto; color: var(--seat); white-space: nowrap; }
