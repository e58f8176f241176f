.journal { display: flex; flex: 1; flex-direction: column; gap: 0.4rem; min-height: 11rem; font-size: 0.85rem }
ol { flex: 1 1 0; margin: 0; padding: 0; overflow-y: auto; list-style: none }

li { display: flex; align-items: baseline; gap: 0.5rem; margin: 0; padding-block: 0.15rem }
li::before { content: ""; flex: none; width: 0.55rem; height: 0.55rem; border-radius: 50%; background: var(--rider) }
li small { flex: none; margin-inline-start: auto; color: var(--faded); font-size: 0.72rem }
.quiet { color: var(--faded) }
.brass { color: var(--brass); font-weight: 700 }

@media (forced-colors: active) {
  li::before { forced-color-adjust: none; border: 1px solid CanvasText }
}
