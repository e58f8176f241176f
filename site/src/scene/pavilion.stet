// The carousel's deck, column and canopy. Their stripes go round as it spins.
import ./layout { center_x, cosine, deck_y, sine }

const radius = 268.0
const eaves_y = 122.0
const stripe_count = 24
const stripe_angle = 15.0

// The part of a stripe that's on the near side, between two angles from -90 to 90.
data Stripe { key id: Int, from: F64, to: F64 }

fn near_stripes(spin: F64) -> List<Stripe> {
  stripes = List.filled_by(stripe_count, id => {
    turned = spin + stripe_angle * F64(id)
    from = turned - 360.0 * (turned / 360.0).round()
    Stripe { id, from: max(from, -90.0), to: min(from + stripe_angle, 90.0) }
  })

  stripes.filter(stripe => stripe.from < stripe.to)
}

// The canopy is seen from below, so its near edge arches up.
fn on_eaves(angle: F64) -> (F64, F64) {
  (center_x + radius * sine(angle), eaves_y - 20.0 * cosine(angle))
}

pub view Deck(spin: F64) {
  <ellipse cx={center_x} cy={deck_y + 16.0} rx={radius} ry="50" fill="#7d1f2e"/>
  <rect x={center_x - radius} y={deck_y} width={2.0 * radius} height="16" fill="#7d1f2e"/>
  <ellipse
    cx={center_x}
    cy={deck_y}
    rx={radius - 1.0}
    ry="50"
    fill="#8d5636"
    stroke="#e2ad48"
    stroke-width="3"
  />
  for plank in 0..12 {
    angle = spin + stripe_angle * F64(plank)
    (x, y) = (264.0 * sine(angle), 48.0 * cosine(angle))
    <line x1={center_x - x} y1={deck_y - y} x2={center_x + x} y2={deck_y + y} stroke="#6c3d28"/>
  }
  <ellipse cx={center_x} cy={eaves_y + 12.0} rx={radius} ry="22" fill="#4c1526"/>
}

pub view Column(spin: F64) {
  for stripe in near_stripes(spin) {
    (left, right) = (center_x + 36.0 * sine(stripe.from), center_x + 36.0 * sine(stripe.to))
    <rect
      x={left}
      y={eaves_y}
      width={right - left + 0.5}
      height={deck_y - eaves_y}
      fill={if stripe.id % 4 == 0 { "#d9a544" } else { "#1d5563" }}
    />
  }
  for band, y in [eaves_y + 22.0, deck_y - 14.0] key band {
    <path
      d="M {center_x - 41.0} {y} q 41 9 82 0 v 15 q -41 12 -82 0 Z"
      fill="#9c2635"
      stroke="#e2ad48"
      stroke-width="2"
    />
  }
}

pub view Canopy(spin: F64) {
  <path d="M {center_x} 36 V 7" stroke="#e2ad48" stroke-width="3"/>
  <path d="M {center_x} 7 q 14 -3 34 7 q -20 2 -34 8 Z" fill="#4fc3d9"/>
  for stripe in near_stripes(spin) { <CanopyStripe stripe={stripe}/> }
  <circle cx={center_x} cy="32" r="7" fill="#f3c552"/>
}

view CanopyStripe(stripe: Stripe) {
  (left, left_y) = on_eaves(stripe.from)
  (right, right_y) = on_eaves(stripe.to)
  (left_bend, right_bend) = (0.6 * center_x + 0.4 * left, 0.6 * center_x + 0.4 * right)

  <g fill={if stripe.id % 2 == 0 { "#cf3a45" } else { "#fbedd3" }}>
    <path d="M {center_x} 32 Q {left_bend} 84 {left} {left_y} L {right} {right_y} Q {right_bend} 84 {center_x} 32"/>
    <path d="M {left} {left_y + 15.0} C {left} {left_y + 38.0} {right} {right_y + 38.0} {right} {right_y + 15.0}"/>
  </g>
  <path
    d="M {left} {left_y} L {right} {right_y} v 16 L {left} {left_y + 16.0} Z"
    fill="#1d5563"
    stroke="#e2ad48"
    stroke-width="2"
    stroke-linejoin="round"
  />
  <circle
    class="bulb"
    class.odd={stripe.id % 2 == 1}
    cx={(left + right) / 2.0}
    cy={(left_y + right_y) / 2.0 + 8.0}
    r={min(3.5, (right - left) / 5.0)}
  />
}
