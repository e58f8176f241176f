.masthead { display: flex; align-items: center; gap: 0.15rem; min-height: 3.5rem }
h1 { margin-inline-end: auto; color: var(--brass); font-size: clamp(0.95rem, 4vw, 1.6rem) }
button[aria-pressed="true"] { color: var(--brass) }

@media (width < 56rem) {
  .caption { display: none }
  button { padding-inline: 0.6rem }
}
