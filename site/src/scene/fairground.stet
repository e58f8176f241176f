// The fair at dusk, behind the carousel. It runs past the picture's edges, to fill a wide frame.
import ./layout { cosine, sine }

pub view Fairground() {
  <defs>
    <linearGradient id="dusk" x2="0" y2="1">
      <stop offset="0" stop-color="#15123a"/>
      <stop offset="0.55" stop-color="#42245e"/>
      <stop offset="1" stop-color="#c25a5c"/>
    </linearGradient>
    <radialGradient id="lamplight">
      <stop offset="0" stop-color="#ffcf7a" stop-opacity="0.55"/>
      <stop offset="1" stop-color="#ffcf7a" stop-opacity="0"/>
    </radialGradient>
  </defs>
  <rect x="-400" y="-1" width="1760" height="346" fill="url(#dusk)"/>
  for star in 0..48 {
    <circle
      cx={star * 397 % 1200 - 120}
      cy={star * star * 31 % 190 + 8}
      r={0.7 + 0.35 * F64(star % 3)}
      fill="#fff3d6"
      opacity="0.7"
    />
  }
  <path d="M 822 40 A 26 26 0 1 0 846 80 A 24 24 0 0 1 822 40 Z" fill="#ffeec2"/>
  <g transform="translate(95 212)"><FerrisWheel/></g>
  for x in [-90, 205, 735, 880, 1040] {
    <g transform="translate({x} 345)"><Tent/></g>
  }
  <rect x="-400" y="344" width="1760" height="300" fill="#1c1330"/>
  <ellipse cx="450" cy="395" rx="460" ry="70" fill="url(#lamplight)"/>
  <ellipse cx="450" cy="240" rx="350" ry="190" fill="url(#lamplight)"/>
}

view FerrisWheel() {
  <g fill="none" stroke="#271a45" stroke-width="3">
    <path d="M -48 135 L 0 0 L 48 135" stroke-width="6"/>
    <circle r="102"/>
    <circle r="66"/>
    for spoke in 0..12 {
      (x, y) = (102.0 * sine(30.0 * F64(spoke)), 102.0 * cosine(30.0 * F64(spoke)))
      <line x2={x} y2={y} stroke-width="2"/>
      <circle cx={x} cy={y} r="6" fill={if spoke % 2 == 0 { "#e8a05c" } else { "#c9628a" }}/>
    }
  </g>
}

view Tent() {
  <path
    d="M -52 0 V -34 H -60 Q -18 -48 -1 -76 V -92 L 16 -86 L 1 -81 V -76 Q 18 -48 60 -34 H 52 V 0 Z"
    fill="#2d1b47"
  />
  <path d="M -13 0 Q -3 -12 0 -30 Q 3 -12 13 0 Z" fill="#e8a05c" opacity="0.75"/>
}
