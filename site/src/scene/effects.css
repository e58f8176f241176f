.caught { fill: none; stroke-width: 8 }
.caught.iron { stroke: #b3bccd; filter: drop-shadow(0 1px 2px #000) }
.caught.brass { stroke: #ffd968; filter: drop-shadow(0 1px 1px #5c3a00) drop-shadow(0 0 12px #ffe9a8) }
.rattle { stroke: var(--cream); stroke-width: 3.5; stroke-linecap: round }

.bubble { fill: #fffaf0; filter: drop-shadow(0 2px 4px #000a) }
.bubble text { fill: #2a1430; font-size: 19px; font-weight: 700; text-anchor: middle }
