header { display: flex; flex-wrap: wrap; align-items: baseline; justify-content: space-between; gap: 0.1rem 1rem }
.legend { display: flex; flex-wrap: wrap; gap: 0 1rem; color: var(--faded); font-size: 0.75rem; --rider: var(--faded) }

.chute {
  --portrait: 1.9rem;
  position: relative;
  height: 7.4rem;
  margin: 0.3rem 0 0;
  padding: 0;
  overflow: clip;
  list-style: none;
  mask-image: linear-gradient(to right, #000 90%, transparent);
}

/* The last ring fades out, unless it has the focus. */
.chute:has(.slot:nth-child(10):focus) { mask-image: none }

/* This is the trough that the rings roll along, open at the left. */
.chute::before {
  content: "";
  position: absolute;
  inset: 2.15rem 0 1.25rem;
  border-block: 2px solid #b98d3e;
  background: linear-gradient(#0d0919, #1b1330);
}

.slot { position: absolute; display: grid; justify-items: center; width: 10%; margin: 0; transition: translate 0.5s ease-in-out }
.slot:focus-visible { border-radius: 8px; outline-offset: -2px }
.in-line { height: 2.4rem }
.watchers { display: flex; align-items: center; gap: 2px; margin-top: 0.25rem; color: var(--faded); font-size: 0.72rem }
.tells { position: absolute; top: 2.2rem; left: calc(50% + min(1.45rem, 30%)); display: grid }

.dot { display: inline-block; width: 0.45rem; height: 0.45rem; border-radius: 50%; background: var(--rider) }
.tell {
  display: inline-block;
  width: 1rem;
  border-radius: 50%;
  background: var(--rider);
  color: var(--night);
  font: 800 0.75rem / 1rem var(--font-sans);
  text-align: center;
}

.ring { width: 3.5rem; max-width: 100%; height: 3.5rem; fill: none; overflow: visible }
.ring text { fill: var(--cream); font-size: 15px; font-weight: 700; text-anchor: middle }
.ring .metal { font-size: 12px }
.unknown { stroke: var(--edge); stroke-width: 5 }
.share { stroke: var(--brass); stroke-width: 5; transition: stroke-dasharray 0.6s }
.iron { stroke: var(--iron); stroke-width: 7 }
.brass { stroke: var(--brass); stroke-width: 7; filter: drop-shadow(0 0 5px #f3c552cc) }
.shine { stroke: #fffb; stroke-width: 2; stroke-linecap: round }

@media (width < 44rem) {
  .slot { width: 15% }

  /* Only six rings fit, so the row moves along by four while a later one has the focus. */
  .chute:has(.slot:nth-child(n + 7):focus) .slot { margin-left: -60% }
}

/* A high-contrast theme replaces backgrounds, but not SVG's fills. A rider's marks keep the color
   of their portrait, with an edge that shows on any ground. */
@media (forced-colors: active) {
  .chute { mask-image: none }
  .ring text { fill: CanvasText }
  .dot, .tell { forced-color-adjust: none; border: 1px solid CanvasText }
  .dot { width: clamp(0.45rem, 2vw, 0.6rem); height: clamp(0.45rem, 2vw, 0.6rem) }
}
