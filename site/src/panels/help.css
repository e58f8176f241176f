.rules { display: grid; gap: 0.7rem }
h2 { outline: none }
b { color: var(--brass) }
ul { display: grid; gap: 0.3rem; margin: 0; padding-inline-start: 1.1rem }
