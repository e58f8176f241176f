.podium {
  --portrait: 3.6em;
  --toy: 2.4em;
  position: absolute;
  inset: 0;
  display: grid;
  place-content: center;
  justify-items: center;
  gap: 0.6em;
  background: radial-gradient(#150f26f2 35%, #150f2690);
  backdrop-filter: blur(3px);
  font-size: min(3.7cqh, 3cqw);
  animation: appear 0.6s;
}

h2 { color: var(--brass); font: 700 2em var(--font-heading); text-align: center; outline: none }
/* Any two riders who share an evening fit on one line, even on a small phone. */
h2:has(+ .last-ride) { font-size: min(2em, 4.5cqw) }
ol { display: flex; align-items: end; gap: 0.4em; margin: 0; padding: 0; list-style: none }
li { display: flex; flex-direction: column; align-items: center; gap: 0.3em; width: 7.4em; margin: 0 }
.toys { display: flex; max-width: 100% }
button { font-size: min(0.95rem, 4.1cqw) }
.last-ride, .practice { font-size: max(1em, 0.75rem); line-height: 1; text-align: center }
.record { color: var(--faded); font-size: min(0.85rem, 3.7cqw); line-height: 1.25 }

.step {
  display: grid;
  align-content: start;
  width: 100%;
  padding-top: 0.3em;
  border-radius: 0.6em 0.6em 0 0;
  background: var(--rider);
  color: var(--night);
  line-height: 1.3;
  text-align: center;
}
.step strong { font-size: 1.2em }
.step small { color: inherit; font-size: 0.9em }

@keyframes appear { from { opacity: 0 } }
