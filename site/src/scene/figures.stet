// The horses and their riders. Each is drawn at the origin, facing right.
import ../rules/seating { Horse, Rider }

pub view PaintedHorse(horse: Horse) {
  <g class="horse-{horse}" stroke-linecap="round" stroke-linejoin="round">
    <path class="leg far" d="M 26 10 L 46 24 L 37 39 M -26 8 L -25 27 L -40 35 L -44 48"/>
    <path
      class="hair"
      d="M -42 -12 C -58 -26 -72 -12 -68 4 C -66 14 -72 20 -77 22 C -58 27 -52 12 -52 2 C -52 -3 -48 -5 -44 -3 Z"
    />
    <path class="leg" d="M 32 6 L 58 8 L 57 27 M -35 8 L -41 24 L -57 28 L -65 42"/>
    <path class="leg thigh" d="M 30 6 L 46 7 M -32 3 L -39 19"/>
    <path class="hoof" d="M 57 27 v 3 M 37 39 l -2 3 M -65 42 l -2 3 M -44 48 l -1 3"/>
    <path
      class="coat"
      d="M -42 -12 C -34 -22 -18 -17 -4 -15 C 6 -14 14 -17 19 -27 C 23 -40 30 -52 42 -54 L 45 -64 L 50 -53 C 56 -49 61 -38 67 -29 C 69 -23 62 -18 57 -22 C 53 -26 48 -27 45 -31 C 43 -22 47 -12 44 0 C 41 14 30 19 18 19 C 4 21 -10 19 -20 16 C -36 21 -51 6 -42 -12 Z"
    />
    <path
      class="hair"
      d="M 45 -55 Q 34 -64 27 -54 Q 17 -54 18 -44 Q 9 -41 13 -32 Q 5 -27 11 -18 Q 23 -22 26 -34 Q 31 -49 45 -50 L 54 -47 Z"
    />
    <path class="blanket" d="M -20 -18 Q -3 -12 15 -20 L 17 5 Q -2 17 -21 5 Z"/>
    <path class="strap" d="M 17 -12 Q 30 0 44 -6 M -21 -8 Q -34 -2 -44 -7"/>
    <path class="bridle" d="M 62 -36 L 54 -25 L 43 -48 M 55 -25 Q 36 -16 16 -32"/>
    <circle cx="32" cy="-4" r="4" fill="#f3c552"/>
    <circle cx="52" cy="-43" r="1.9" fill="#20141c"/>
  </g>
}

pub view SeatedRider(rider: Rider, is_reaching: Bool) {
  <g class="rider-{rider.name}" stroke-linecap="round" stroke-linejoin="round">
    <path d="M -6 -19 L 9 -9 L 5 9" fill="none" stroke="#2b2440" stroke-width="9"/>
    <path d="M 4 12 h 8" stroke="#120d1c" stroke-width="7"/>
    <path class="clothes" d="M -7 -24 L -5 -41" stroke-width="19"/>
    <g transform="translate(-4 -60)"><Face rider={rider}/></g>
    <g class="arm" class.reaching={is_reaching}>
      <path class="clothes" d="M -1 -43 L 18 -33" stroke-width="7"/>
      <circle cx="22" cy="-31" r="4" fill="var(--skin)"/>
    </g>
  </g>
}

pub view Portrait(rider: Rider) {
  <svg class="portrait rider-{rider.name}" viewBox="-19 -23 38 38" aria-hidden="true">
    <Face rider={rider}/>
  </svg>
}

view Face(rider: Rider) {
  if rider == :vesper {
    <path d="M -14 11 V -3 A 14 13 0 0 1 14 -3 V 11 Z" fill="#1b1226"/>
  }
  <circle r="11.5" fill="var(--skin)"/>
  <path class="ink" d="M -4 0 v 0.6 M 5 0 v 0.6" stroke-width="2.4"/>
  <path class="ink" d="M -2.5 6 q 3 2.6 6 0" stroke-width="1.2"/>
  match rider {
    :you => <path d="M -12 -3 A 12 12 0 0 1 11 -7 Q 18 -7 19 -3 Z" fill="#1694b0"/>
    :mabel => {
      <circle cy="-15" r="5.5" fill="#cfcbd9"/>
      <path d="M -12 1 A 12.2 13 0 1 1 12 1 Q 8 -6 0 -7 Q -8 -6 -12 1 Z" fill="#ebe8f2"/>
      <circle class="ink" cx="-4" cy="0.4" r="3.7" stroke-width="0.9"/>
      <circle class="ink" cx="5" cy="0.4" r="3.7" stroke-width="0.9"/>
    }
    :otto => {
      <path d="M -10 -7 A 10 11 0 0 1 10 -7 H 15 V -4 H -15 V -7 Z" fill="#2c6b3a"/>
      <path d="M 0.5 3 Q -5 1 -10 5 Q -4 9 0.5 5 Q 5 9 11 5 Q 6 1 0.5 3 Z" fill="#a4481c"/>
    }
    :vesper => {
      <path d="M -12 -3 A 12 11 0 0 1 12 -3 Z" fill="#1b1226"/>
      <path
        d="M -13 -7 H 13 V -4 H -13 Z M -8 -6 Q -16 -14 -9 -21 Q -3 -14 -8 -6 Z"
        fill="#c9adff"
      />
    }
  }
}
