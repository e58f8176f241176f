// How the rivals choose their moves. They're given a View, and never the ride itself.
import random { Rng }
import ../rules/board { Move, peek_price, swap_price }
import ../rules/ride { Ride, View }
import ../rules/seating { Rider, Side, neighbor }
import ../rules/ticket { fumble_chance }
import ./guesses { a_certain_guess_is_true, guess }
import ./prospects { Outlook }

// What an iron ring is worth, in brass ones.
const iron_worth = 0.08

// A swap tips a rider's hand and may be undone, so it has to gain this much more than its price.
const cost_of_telling = 0.13

// A swap costs 0.29 in all, between its iron and its telling. A rider in the mood to bluff likes it
// a little more than that, so they swap for no gain, but won't give up good odds to do it.
const taste_for_a_bluff = 0.32

// A trade is about the ring that each horse is in line for, and a pass about the two that a rider
// can take.
const rings_in_line = 4
const rings_at_hand = 2

// A whim moves the taste for taking two by up to half of this, either way. That's about as much as
// the rivals' `daring`, so a close call doesn't always go the same way.
const daring_spread = 0.04

// A ring's doubt is chance × (1 − chance), which is 0.14 at the opening odds of 1 in 6. So one such
// ring in reach isn't worth a peek, and two are.
const doubt_worth_a_peek = 0.15

// `trust` is how much they read into others' deeds, and `curiosity` is how often they buy a peek
// that would be useful. `daring` is their taste for taking two, and `bluffing` is their taste for
// swapping for show after a peek. A peek and a bluff on the same turn go by the same whim, so such
// a peek is followed by a bluff `bluffing / curiosity` of the time.
pub data Temper { trust: F64, curiosity: F64, daring: F64, bluffing: F64 }

pub table temper(rider: Rider) -> Temper {
  :you    => Temper { trust: 1.0, curiosity: 0.7, daring: 0.0, bluffing: 0.0 }
  :mabel  => Temper { trust: 0.7, curiosity: 1.0, daring: -0.03, bluffing: 0.0 }
  :otto   => Temper { trust: 1.5, curiosity: 0.25, daring: 0.03, bluffing: 0.0 }
  :vesper => Temper { trust: 1.0, curiosity: 0.55, daring: -0.02, bluffing: 0.3 }
}

// A rider's guesses, with the trust that their temper gives them. A rival acts on these, and the
// page shows these.
pub fn beliefs(view: View) -> List<F64> { guess(view, trust: temper(view.rider).trust) }

// Nobody is sure of a ring and wrong about it, or in doubt of one that they've peeked at.
pub proof fn a_certain_belief_is_true(ride: Ride, rider: Rider, depth: Size) {
  require depth < ride.board.rings_left()

  spec view = ride.view_for(rider)
  claim if beliefs(view) returns chances {
    chances.size == ride.hidden().size
      and (if chances[depth] >= 1.0 { ride.hidden()[depth] == :brass })
      and (if chances[depth] <= 0.0 { ride.hidden()[depth] == :iron })
      and (if depth < view.peeked.size { chances[depth] == 0.0 or chances[depth] == 1.0 })
  }

  a_certain_guess_is_true(ride, rider, temper(rider).trust, depth)
}

pub fn choose(view: View, luck: Rng) -> Move {
  require not view.board.is_over()
  claim view.board.allows(result)

  // Every move is weighed by the rider's own beliefs, which are the ones that the review shows.
  claim before wants_peek(weighed) { identical(weighed.chances, beliefs(view)) }
  claim before worth(weighed, _) { identical(weighed.chances, beliefs(view)) }

  var whims = copy luck
  nature = temper(view.rider)
  board = view.board
  outlook = Outlook { rider: view.rider, board, seating: board.seating, chances: beliefs(view) }

  if board.allows(:peek) and wants_peek(outlook) and whims.chance(nature.curiosity) { return :peek }

  // A bluff needs a rider who has seen every ring in line, so that any swap looks informed.
  is_bluffing = view.peeked.size >= rings_in_line and whims.chance(nature.bluffing)
  var best: Move = if board.phase() == :trading { :stay } else { :let_go }
  var best_worth = worth(outlook, best)
  for move in [Move.swap(:ahead), Move.swap(:behind), Move.take_one, Move.take_two] {
    // Doing nothing is always allowed, and only an allowed move replaces it.
    invariant board.allows(best)

    if not board.allows(move) { continue }
    liking = match move {
      :take_two => nature.daring + daring_spread * (whims.float() - 0.5)
      :swap(_) if is_bluffing => taste_for_a_bluff
      else => 0.0
    }

    move_worth = worth(outlook, move) + liking
    if move_worth > best_worth { (best, best_worth) = (move, move_worth) }
  }

  best
}

// A peek is worth its price when the rings in reach are in doubt, and it leaves enough for a swap.
fn wants_peek(outlook: Outlook) -> Bool {
  in_reach = if outlook.board.phase() == :trading { rings_in_line } else { rings_at_hand }
  doubt =
    outlook.chances[..min(in_reach, outlook.chances.size)].sum(chance => chance * (1.0 - chance))
  doubt > doubt_worth_a_peek and outlook.board.iron_of(outlook.rider) >= peek_price + swap_price
}

fn worth(outlook: Outlook, move: Move) -> F64 {
  match move {
    :peek | :stay => outlook.expected_brass(0, 0)
    :swap(side) => worth_of_swap(outlook, side)
    :take_one => worth_of_taking(outlook, 1)
    :take_two => fumble_chance * worth_of_taking(outlook, 0)
      + (1.0 - fumble_chance) * worth_of_taking(outlook, 2)
    :let_go => worth_of_taking(outlook, 0)
  }
}

fn worth_of_swap(take outlook: Outlook, side: Side) -> F64 {
  horse = outlook.seating.horse_of(outlook.rider)
  outlook.seating.swap(horse, neighbor(horse, side))
  outlook.expected_brass(0, 0) - F64(swap_price) * iron_worth - cost_of_telling
}

fn worth_of_taking(outlook: Outlook, count: Size) -> F64 {
  in_hand = outlook.chances[..count].sum(chance => chance + (1.0 - chance) * iron_worth)
  in_hand + outlook.expected_brass(outlook.board.next_horse() + 1, count)
}
