// How far you've got: the ride in play, and its evening if it has one.
import ./minds/turns { play_for_rival, play_for_you }
import ./rules/board { Board, Move, Start }
import ./rules/booking { Booking }
import ./rules/evening { Evening, start_after }
import ./rules/outcomes
import ./rules/ride { Ride, View }
import ./rules/ticket { Ticket, fresh_ride, replay }

// Whether the ride and the evening are practice, and so don't count in your record.
pub data Practice { ride: Bool = false, evening: Bool = false }

// `moves` are all that have been made in `ride`. `practice` is as it was settled at the last of
// them, and `record.practice_now` brings it up to date.
pub type Progress {
  pub readonly ticket: Ticket,
  pub readonly moves: List<Move> = [],
  pub readonly evening: Evening?,
  pub practice: Practice = Practice {},
  ride: Ride,
}

pub fn Progress.beginning(booking: Booking) -> Progress {
  evening = if booking.is_evening { some(Evening(booking.ticket)) } else { none }
  Progress { ticket: booking.ticket, evening, ride: fresh_ride(booking.ticket) }
}

// Returns none if a move breaks the rules, or the evening is at another ticket.
pub fn Progress.replayed(ticket: Ticket, moves: [Move], evening: Evening?) -> Progress? {
  if evening is some(reached) and reached.ticket() != ticket { return none }
  ride = try replay(ticket, moves, start: evening?.start else Start {})
  Progress { ticket, moves, evening, ride }
}

// Returns false if it isn't your turn, or the rules don't allow the move.
pub fn Progress.move_you(edit self, move: Move) -> Bool {
  if not play_for_you(@ticket, edit @ride, move) { return false }
  @moves.push(move)
  true
}

// Returns false if it's your turn, or the ride is over.
pub fn Progress.move_a_rival(edit self) -> Bool {
  move = play_for_rival(@ticket, edit @ride) else return false
  @moves.push(move)
  true
}

pub fn Progress.board(self) -> read Board { @ride.board }

pub fn Progress.your_view(self) -> View { @ride.view_for(:you) }

// The iron that riders will carry over, and who was caught. It's none until the ride is over.
pub fn Progress.next_start(self) -> Start? { start_after(@ride) }

// Of the evening's, so a single ride has none.
pub fn Progress.rides_finished(self) -> Size { @evening?.rides_finished(@ride.board) else 0 }

pub fn Progress.booking(self) -> Booking {
  Booking { ticket: @evening?.first_ticket else @ticket, is_evening: @evening is not none }
}

// Whether you're partway through the ride or its evening, be it practice or not.
pub fn Progress.is_underway(self) -> Bool {
  outcomes.is_underway(@ride.board)
    or (@evening is some(evening) and outcomes.is_evening_underway(evening, @ride.board))
}
