h2 { margin: 0 0 0.2rem; }
ol { margin: 0; padding: 0; font-size: 0.9rem; list-style: none; }
li { display: grid; grid-template-columns: auto 1fr auto; align-items: baseline; gap: 0 0.6rem; margin: 0.2rem 0 0; }
li::before { content: ""; width: 9px; height: 13px; border-radius: 2px; background: var(--seat); translate: 0 1px; }
p { margin: 0; color: var(--seat); }
b { white-space: nowrap; }

@media (max-width: 600px) {
  p { grid-area: 2 / 2; }
}
