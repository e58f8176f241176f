.rules { display: grid; gap: 0.7rem }
h2 { outline: none }
b { color: var(--brass) }
ul { display: grid; gap: 0.3rem; margin: 0; padding-inline-start: 1.1rem }

.help { width: min(48rem, 100vw - 2rem); max-width: none }
.keys { display: grid; grid-template-columns: repeat(auto-fill, minmax(13.5rem, 1fr)); column-gap: 1.5rem }
