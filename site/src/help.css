.help { width: min(38rem, 100vw - 1.5rem); max-width: none }
header { display: flex; align-items: center; justify-content: space-between }
h2 { margin: 0; font-size: 1.5rem }
h3 { margin: 0.9rem 0 0; color: var(--primary-text); font-size: 1.15rem }
p { margin: 0.3rem 0 0 }
i { font: italic 700 1.1em var(--font-heading); white-space: nowrap }
