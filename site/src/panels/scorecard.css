.scorecard { --background: var(--booth); display: grid; grid-template-columns: minmax(0, 1fr) minmax(0, 1fr); align-items: center; gap: 0.5rem 1rem }
.news { display: grid; gap: 0.3rem; font-size: 0.9rem }
.verdict { color: var(--brass); font: 700 1.4rem var(--font-heading) }

.scorecard :global(th), .scorecard :global(td) { height: auto; padding: 0.2rem 0.4rem }
.scorecard :global(td:last-child) { color: var(--brass); font-weight: 700 }

@media (width < 44rem) {
  .scorecard { grid-template-columns: minmax(0, 1fr) }
}
