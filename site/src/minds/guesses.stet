// What a rider makes of the chute. It's worked out from their View alone, which has the public
// takes and swaps and their own peeks.
import ../rules/board { Board, Event }
import ../rules/chute { count_brass, ring_count }
import ../rules/ride { Ride, View, unseen_brass_adds_up }
import ../rules/seating { Rider }
import ./odds { brass_chances }

// A hint that a deed gives away. It multiplies the odds that one ring is brass.
data Tell { ring: Int, factor: F64 }

// What each sign in a deed says of one ring. The factors were tuned by simulated play, so only
// their order has a reason: a rider who has seen brass goes for it, and doesn't leave it to others.
table Sign           | factor: F64 {
  swapped_for        | 6.0  // They paid to be in line for it.
  fumbled_for        | 3.0  // They risked a sure catch to get it too.
  behind_swapped_for | 1.8  // It's in reach of their new horse, if they take two.
  hunch              | 1.3  // They swapped for it, but hadn't seen it, or can't be believed.
  swapped_away_from  | 0.2  // They paid to leave it.
  risked             | 0.2  // They could have been sure of it, and reached for two.
  not_reached_for    | 0.2  // They took just the iron in front of it.
  let_go             | 0.1  // It was theirs for nothing.
}

// A tell this strong gets its rider a "!" on the chute. It lies above a hunch, or a blind swap and
// a caught bluffer's would get one, and above a ring that's merely in reach.
const eager_factor = 2.0

claim every sign: Sign {
  (sign.factor >= eager_factor) == (sign is :swapped_for | :fumbled_for)
}

// The chance that each ring in the chute is brass, from the front. `trust` says how much the rider
// reads into what others do: 0 is nothing, and 1 is about what it's worth.
pub fn guess(view: View, trust: F64 = 1.0) -> List<F64> {
  weights = suspicions(view.board, view.rider, trust)
  unseen_brass = view.board.brass_left() - count_brass(view.peeked)
  certain = view.peeked.map(ring => if ring == :brass { 1.0 } else { 0.0 })
  certain + brass_chances(weights[view.peeked.size..], unseen_brass)
}

// A guess of 0% or 100% is always right, and a ring that the rider has peeked at gets one of those.
pub proof fn a_certain_guess_is_true(ride: Ride, rider: Rider, trust: F64, depth: Size) {
  require depth < ride.board.rings_left()

  spec view = ride.view_for(rider)
  claim if guess(view, trust: trust) returns chances {
    chances.size == ride.hidden().size
      and (if chances[depth] >= 1.0 { ride.hidden()[depth] == :brass })
      and (if chances[depth] <= 0.0 { ride.hidden()[depth] == :iron })
      and (if depth < view.peeked.size { chances[depth] == 0.0 or chances[depth] == 1.0 })
  }

  unseen_brass_adds_up(ride, rider)
  spec unseen = ride.hidden()[view.peeked.size..]
  prove if depth >= view.peeked.size { ride.hidden()[depth] == unseen[depth - view.peeked.size] }
}

// The riders whose deeds have hinted that this ring is brass.
pub fn riders_eyeing(board: Board, ring: Int) -> List<Rider> {
  hints = board.events.filter(event => {
    tells(event, board.start.caught).any(tell => tell.ring == ring and tell.factor >= eager_factor)
  })

  Rider.all.filter(rider => hints.any(event => event.rider == rider))
}

// A weight for each ring in the chute. Nobody is fooled by their own bluff.
fn suspicions(board: Board, watcher: Rider, trust: F64) -> List<F64> {
  var weights = List.filled(board.rings_left(), 1.0)
  for event in board.events {
    if event.rider == watcher { continue }
    for tell in tells(event, board.start.caught) {
      depth = tell.ring - board.front()
      if 0 <= depth < weights.size { weights[depth] *= tell.factor.pow(trust) }
    }
  }

  weights
}

// Everyone sees who pays for a peek. So a deed says a lot about rings that its rider has seen, and
// a swap that's made blind passes for no more than a hunch. So does any swap by a rider who's
// `caught`.
fn tells(event: Event, caught: [Rider]) -> List<Tell> {
  claim if event.deed is :peeked { result.is_empty() }

  if event.deed is :swapped(_, _, to)
      and (event.front + to >= event.seen_to or caught.has(event.rider)) {
    return [Tell { ring: event.front + to, factor: Sign.hunch.factor }]
  }

  // A depth counts from the front of the chute. On a trade, each horse is in line for the ring at
  // its own number.
  by_depth: List<(Int, Sign)> = match event.deed {
    :swapped(_, from, to) => [
      (to, :swapped_for),
      (to + 1, :behind_swapped_for),
      (from, :swapped_away_from),
    ]
    :fumbled => [(0, :risked), (1, :fumbled_for)]
    :took([:iron]) => [(1, :not_reached_for)]
    :let_go => [(0, :let_go)]
    else => []
  }

  by_depth
    .map(((depth, sign)) => Tell { ring: event.front + depth, factor: sign.factor })
    .filter(tell => tell.ring < event.seen_to)
}

// Being caught makes a rider's swap read as if they had never peeked, and changes nothing else.
pub proof fn only_a_caught_riders_swap_is_doubted(event: Event, caught: [Rider]) {
  require 0 <= event.front <= ring_count

  spec is_doubted = event.deed is :swapped(_, _, _) and caught.has(event.rider)
  spec as_read = if is_doubted { Event { ..event, seen_to: 0 } } else { event }
  claim identical(tells(event, caught), tells(as_read, []))

  // It's too slight a hint to mark a ring as wanted.
  claim if is_doubted { tells(event, caught).all(tell => tell.factor < eager_factor) }
}
