// What a rider is certain of, going only by their own guesses.
import ../rules/chute { Metal }
import ../rules/ride { Ride }
import ../rules/seating { Rider }
import ./rivals { a_certain_belief_is_true, beliefs }

// Returns none for a ring that's in any doubt.
pub fn known_metal(chance: F64) -> Metal? {
  if chance >= 1.0 { return :brass }
  if chance <= 0.0 { return :iron }
  none
}

// A rider can know a ring only if they've peeked at it, or the rings that they haven't peeked at
// are all alike, which the count tells them.
spec fn could_know(ride: Ride, rider: Rider, depth: Size) -> Bool {
  seen = ride.view_for(rider).peeked.size
  unseen = ride.hidden()[seen..]
  depth < seen or not unseen.has(:brass) or not unseen.has(:iron)
}

// A ring is named just when the rider could know it, and always by its true metal.
pub proof fn a_ring_is_named_only_if_known(ride: Ride, rider: Rider, depth: Size) {
  require depth < ride.board.rings_left()
  claim if beliefs(ride.view_for(rider)) returns chances {
    known_metal(chances[depth])
      == if could_know(ride, rider, depth) { some(ride.hidden()[depth]) } else { none }
  }

  a_certain_belief_is_true(ride, rider, depth)
}
