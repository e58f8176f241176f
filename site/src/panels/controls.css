.controls { transition: border-color 0.3s }
.controls.ready { border-color: var(--brass) }
.prompt { color: var(--faded); font-size: 1rem }
.ready .prompt { color: var(--cream) }

.moves { display: grid; grid-template-columns: repeat(4, 1fr); gap: 0.5rem; margin-top: 0.5rem }

.move {
  display: grid;
  place-content: start;
  gap: 0.15rem;
  min-height: 5rem;
  padding: 0.55rem 0.7rem;
  border-radius: 10px;
  background: var(--cream);
  box-shadow: 0 3px 0 #b98d3e;
  color: #2a1430;
  text-align: start;
  white-space: normal;
  transition: background 0.2s, translate 0.1s;
}
@media (hover: hover) {
  .move:hover { background: #ffe09a; translate: 0 -1px }
}
.move:active { translate: 0 2px; box-shadow: none }
.move[aria-disabled="true"] { background: var(--raised); color: var(--faded); box-shadow: none; translate: none; opacity: 1 }
.move strong { display: flex; align-items: center; gap: 0.4rem; font-size: 0.95rem }
.move small { color: inherit; font-size: 0.8rem; line-height: 1.3 }

@media (width < 44rem) {
  .prompt { min-height: 2lh }
  .moves { grid-template-columns: 1fr 1fr }
  .move { min-height: 5.75rem; padding-inline: 0.5rem }
  .move strong { font-size: 0.875rem }
}
