.carousel { display: block; width: 100%; height: 100% }

text { font-weight: 700; text-anchor: middle }
.pole { stroke: #e9bd58; stroke-width: 4 }
.plate { fill: #2a1834; stroke: #e9bd58; stroke-width: 2 }
.horse-number { fill: var(--cream); font-size: 14px }
.name { fill: var(--night); font-size: 12px }
.sign { fill: var(--cream); font: 700 15px var(--font-heading); letter-spacing: 1px }

.ring-arm { transition: transform 0.5s }
.ring-arm.out { transform: translateX(-70px) }
