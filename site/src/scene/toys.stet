// Pictures of the prizes.
import ../rules/prizes { Prize }

pub view Toy(prize: Prize) {
  <svg class="toy" viewBox="-24 -24 48 48" role="img" aria-label={prize.label}>
    match prize {
      :pinwheel => <Pinwheel/>
      :candy_floss => <CandyFloss/>
      :drum => <Drum/>
      :goldfish => <Goldfish/>
      :bear => <Bear/>
    }
  </svg>
}

view Pinwheel() {
  <path d="M 0 -6 V 24" stroke="#fbedd3" stroke-width="2.5"/>
  for sail in 0..4 {
    <path
      d="M 0 0 V -16 Q 13 -9 0 0"
      transform="translate(0 -6) rotate({20 + 90 * sail})"
      fill={if sail % 2 == 0 { "#f0545e" } else { "#62d6ec" }}
    />
  }
  <circle cy="-6" r="2" fill="#f3c552"/>
}

view CandyFloss() {
  <path d="M -5 2 L 0 24 L 5 2 Z" fill="#fbedd3"/>
  <path
    d="M -7 5 A 7 7 0 0 1 -11 -8 A 7 7 0 0 1 -4 -18 A 7 7 0 0 1 9 -13 A 7 7 0 0 1 12 -1 A 8 8 0 0 1 -7 5"
    fill="#ffa6cb"
  />
  <path d="M -7 -8 q 6 4 13 -1 M -5 0 q 5 2 10 -1" fill="none" stroke="#ffdcec" stroke-width="1.5"/>
}

view Drum() {
  <path d="M -16 -2 V 17 A 16 6 0 0 0 16 17 V -2" fill="#cf3a45"/>
  <path
    d="M -16 0 L -10 21 L -3 4 L 4 22 L 11 3 L 16 17"
    fill="none"
    stroke="#f3c552"
    stroke-width="1.5"
  />
  <ellipse cy="-2" rx="16" ry="6" fill="#fbedd3" stroke="#f3c552" stroke-width="2"/>
  <path
    d="M -17 -19 L -3 -4 M 17 -19 L 4 -5"
    stroke="#c9814a"
    stroke-width="2.5"
    stroke-linecap="round"
  />
}

view Goldfish() {
  <path
    d="M -11 -13 A 20 20 0 0 0 -9 23 H 9 A 20 20 0 0 0 11 -13 L 13 -17 H -13 Z"
    fill="#2d7fa5"
    stroke="#c4ecf7"
    stroke-width="1.5"
  />
  <path d="M 13 6 Q 4 -6 -6 4 L -13 -1 V 13 L -6 8 Q 4 18 13 6" fill="#ff9b3d"/>
  <circle cx="7" cy="4.5" r="1.3" fill="#20141c"/>
  <circle cx="8" cy="-6" r="1.8" fill="#c4ecf7"/>
}

view Bear() {
  <path
    d="M -10 -18 h 0.1 M 10 -18 h 0.1 M -8 3 L -17 8 M 8 3 L 17 8 M -6 16 L -12 19 M 6 16 L 12 19"
    stroke="#ad6b38"
    stroke-width="10"
    stroke-linecap="round"
  />
  <ellipse cy="10" rx="11" ry="12" fill="#c9814a"/>
  <ellipse cy="12" rx="6" ry="7" fill="#f0cb9c"/>
  <circle cy="-10" r="12" fill="#c9814a"/>
  <ellipse cy="-5.5" rx="5.5" ry="4.5" fill="#f0cb9c"/>
  <path
    d="M -4.5 -12 h 0.1 M 4.5 -12 h 0.1 M -0.5 -7 h 1"
    stroke="#20141c"
    stroke-width="3"
    stroke-linecap="round"
  />
  <path d="M -7 -1 L 7 6 V -1 L -7 6 Z" fill="#cf3a45"/>
}
