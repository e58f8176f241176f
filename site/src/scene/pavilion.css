.bulb { fill: #fff6cf; stroke: #ffd66b66; stroke-width: 6; animation: twinkle 2.4s steps(1) infinite }
.bulb.odd { animation-delay: -1.2s }

@keyframes twinkle { 50% { opacity: 0.55 } }
