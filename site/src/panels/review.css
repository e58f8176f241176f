.review { --portrait: 1.9rem; display: grid; grid-template-columns: minmax(0, 1fr); gap: 0.4rem }
header { display: flex; flex-wrap: wrap; align-items: baseline; justify-content: space-between; gap: 0 1rem }
header small { color: var(--faded); font-size: 0.75rem }

.truth { display: flex; margin-inline-start: 2.4rem }
.truth svg { flex: 1; min-width: 0; color: var(--iron) }
.truth .brass { color: var(--brass); filter: drop-shadow(0 0 3px #f3c552aa) }
.truth .gone { opacity: 0.3 }
.truth circle { fill: none; stroke: currentColor; stroke-width: 3.5 }
.truth text { fill: var(--cream); font-size: 10px; text-anchor: middle }

.mind { display: grid; grid-template-columns: 2.4rem minmax(0, 1fr) }
.mind svg { width: 100%; height: 2.15rem; overflow: visible }
.well { fill: #ffffff10 }
.bar { fill: var(--rider); transition: y 0.3s, height 0.3s }
.seen { fill: var(--cream) }

/* An outline would be stretched with the drawing. */
.mind g { outline: none }
.mind g:focus-visible .well { stroke: var(--brass); stroke-width: 4; vector-effect: non-scaling-stroke }

.caption { font-size: 0.9rem; text-align: center }
.scrubber { display: flex; align-items: center; gap: 0.25rem }
.scrubber input { flex: 1 }

@media (width < 44rem) {
  .caption { min-height: 3lh }
}

/* A high-contrast theme replaces the panel's background, but not SVG's fills. */
@media (forced-colors: active) {
  .truth text, .seen { fill: CanvasText }
  .truth .brass { filter: none }
  .truth .gone { opacity: 1 }
  .truth .gone circle { opacity: 0.3 }
  .well { fill: CanvasText; fill-opacity: 0.08 }
  .bar { stroke: CanvasText; vector-effect: non-scaling-stroke }
  .mind g:focus-visible .well { stroke: Highlight }
}
