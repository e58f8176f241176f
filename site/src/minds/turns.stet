// The only two ways in which the page can make a move. It names yours, but has no say in a rival's.
import ../rules/board { Move }
import ../rules/ride { Ride, a_view_hides_every_unseen_ring, look_alike }
import ../rules/ticket { Ticket, play, played, whims_on }
import ./rivals { choose }

// Returns false if it isn't your turn, or the rules don't allow the move.
pub fn play_for_you(ticket: Ticket, edit ride: Ride, move: Move) -> Bool {
  claim result == ((old ride).board.mover() == :you and (old ride).board.allows(move))
  claim ride == if result { played(ticket, old ride, move) } else { old ride }

  ride.board.mover() == :you and play(ticket, edit ride, move)
}

// Returns the move that was made, or none if it's your turn or the ride is over.
pub fn play_for_rival(ticket: Ticket, edit ride: Ride) -> Move? {
  claim result == rivals_move(ticket, old ride)
  claim ride == if result is some(made) { played(ticket, old ride, made) } else { old ride }

  move = try rivals_move(ticket, ride)
  _ = play(ticket, edit ride, move)
  move
}

fn rivals_move(ticket: Ticket, ride: Ride) -> Move? {
  claim (result is none) == (ride.board.is_over() or ride.board.mover() == :you)
  claim if result is some(move) { ride.board.allows(move) }

  // The ticket would give away the chute and the fumbles, so it's used for nothing but whims.
  claim if result is some(move) {
    move == choose(ride.view_for(ride.board.mover()), whims_on(ticket, ride.board.turn))
  }

  if ride.board.is_over() or ride.board.mover() == :you { return none }
  choose(ride.view_for(ride.board.mover()), whims_on(ticket, ride.board.turn))
}

// Rearrange the rings that a rival hasn't peeked at, even ones that you have, and they make the
// same move.
pub proof fn rivals_act_only_on_what_they_have_seen(ticket: Ticket, one: Ride, another: Ride) {
  require look_alike(one, another, one.board.mover())
  claim rivals_move(ticket, one) == rivals_move(ticket, another)

  a_view_hides_every_unseen_ring(one, another, one.board.mover())
}
