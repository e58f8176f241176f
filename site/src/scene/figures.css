.horse-0 { --coat: #fdf4e3; --hair: #e9b64a; --blanket: #c8373f }
.horse-1 { --coat: #c9814a; --hair: #fbe7c2; --blanket: #1f7f86 }
.horse-2 { --coat: #b9c3dc; --hair: #545b86; --blanket: #a3306c }
.horse-3 { --coat: #f3c9b4; --hair: #a8492f; --blanket: #35509e }

.coat { fill: var(--coat) }
.hair { fill: var(--hair) }
.leg { fill: none; stroke: var(--coat); stroke-width: 7 }
.leg.thigh { stroke-width: 13 }
.leg.far { stroke: color-mix(in srgb, var(--coat) 72%, #301830) }
.hoof { stroke: #d9a337; stroke-width: 8 }
.blanket { fill: var(--blanket); stroke: var(--brass); stroke-width: 2 }
.strap { fill: none; stroke: var(--blanket); stroke-width: 4 }
.bridle { fill: none; stroke: var(--blanket); stroke-width: 1.6 }
.clothes { stroke: var(--rider) }
.ink { fill: none; stroke: #2a1620; stroke-linecap: round }

.arm { transform-origin: -1px -43px; transition: transform 0.25s }
.arm.reaching { transform: rotate(-68deg) scale(1.3) }

.portrait {
  flex: none;
  width: var(--portrait, 2.5rem);
  height: var(--portrait, 2.5rem);
  border-radius: 50%;
  background: var(--rider);
}
