// What a rider is certain of, going only by their own guesses.
import ../rules/bluffs { motive_for }
import ../rules/board { Board, Event, peek_end }
import ../rules/chute { Metal }
import ../rules/ride { Ride }
import ../rules/seating { Rider }
import ./rivals { a_certain_belief_is_true, beliefs }

// Returns none for a ring that's in any doubt. The chute, the buttons and every percentage go by
// this, so `a_ring_is_named_just_when_known` speaks for them all.
pub fn known_metal(chance: F64) -> Metal? {
  if chance >= 1.0 { return :brass }
  if chance <= 0.0 { return :iron }
  none
}

// `chances` are a rider's guesses, from the front of the chute.
pub fn peek_teaches_nothing(board: Board, chances: [F64]) -> Bool {
  shown = peek_end(board.front()) - board.front()
  chances[..shown].all(chance => known_metal(chance) is not none)
}

// A rider can know a ring only if they've peeked at it, or the rings that they haven't peeked at
// are all alike, which the count tells them.
spec fn could_know(ride: Ride, rider: Rider, depth: Size) -> Bool {
  seen = ride.view_for(rider).peeked.size
  unseen = ride.hidden()[seen..]
  depth < seen or not unseen.has(:brass) or not unseen.has(:iron)
}

// A ring is named just when the rider could know it, and always by its true metal.
pub proof fn a_ring_is_named_just_when_known(ride: Ride, rider: Rider, depth: Size) {
  require depth < ride.board.rings_left()
  claim if beliefs(ride.view_for(rider)) returns chances {
    known_metal(chances[depth])
      == if could_know(ride, rider, depth) { some(ride.hidden()[depth]) } else { none }
  }

  a_certain_belief_is_true(ride, rider, depth)
}

// Nobody is warned off a peek that could teach them something, or sold one unwarned that can't.
// This has README.md's 6 rings, and not the constant, so that a slip in that shows.
pub proof fn a_peek_is_warned_of_just_when_idle(ride: Ride, rider: Rider) {
  spec shown = min(6, ride.hidden().size)
  claim if beliefs(ride.view_for(rider)) returns chances {
    peek_teaches_nothing(ride.board, chances)
      == every depth in 0..shown { could_know(ride, rider, depth) }
  }

  prove every depth in 0..shown {
    if beliefs(ride.view_for(rider)) returns chances {
      (known_metal(chances[depth]) is not none) == could_know(ride, rider, depth)
    }
  } by {
    a_ring_is_named_just_when_known(ride, rider, depth)
  }
}

// The review calls a swap a guess just when its rider was in doubt of the ring that it was for.
// `ride` is as it stood before the swap, `swap` is the entry that the journal then got, and `rings`
// is the opened chute.
pub proof fn a_swap_is_a_guess_just_when_in_doubt(ride: Ride, swap: Event, rings: [Metal]) {
  require swap.front == ride.board.front() and swap.seen_to == ride.board.seen_by(swap.rider)
  require rings == ride.board.dispensed + ride.hidden()
  claim if swap.deed is :swapped(_, _, to)
      and beliefs(ride.view_for(swap.rider)) returns chances
      and motive_for(swap, rings) returns motive {
    (motive is some(:blind(_))) == (to < ride.hidden().size and known_metal(chances[to]) is none)
  }

  if swap.deed is :swapped(_, _, to) and to < ride.hidden().size {
    a_ring_is_named_just_when_known(ride, swap.rider, to)
  }
}
