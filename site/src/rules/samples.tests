// Rides with a known load, for other tests to start from.
import ./board { Move, Start }
import ./chute { Chute, Metal, ring_count }
import ./ride { Ride }
import ./seating { Seating }
import ./ticket { Ticket, replay }

// The horses carry you, Mabel, Otto and Vesper, in that order.
pub fn ride_with_brass_at(places: [Int], start: Start = Start {}) -> Ride {
  rings = List.filled_by(ring_count, at => if places.has(at) { Metal.brass } else { Metal.iron })
  Ride(Chute.loaded(rings) else panic("a load has five brass rings"), Seating(), start)
}

pub fn play_all(edit ride: Ride, moves: [Move]) {
  for move in moves { expect ride.play(move, :firm) }
}

// The moves of a whole ride in which no rival chooses. After `opening`, everyone stays put
// and makes the same `pass`.
pub fn scripted_ride(
  ticket: Ticket,
  opening: List<Move> = [],
  pass: Move = :take_one,
) -> List<Move> {
  var ride = replay(ticket, opening) else panic("the opening is allowed")
  var moves = copy opening
  while not ride.board.is_over() {
    move: Move = if ride.board.allows(:stay) { :stay } else { pass }
    expect ride.play(move, :firm)
    moves.push(move)
  }

  moves
}
