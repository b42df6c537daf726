.help { width: min(42rem, 100vw - 1.5rem); max-width: none }

h2 { outline: none }
ul { columns: 15rem; padding: 0; font-size: 0.85rem; list-style: none }
li { break-inside: avoid }
i { margin-right: 0.3em; color: var(--pink-deep); font: italic 700 1rem var(--font-story) }
