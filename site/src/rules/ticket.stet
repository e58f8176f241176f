// A ticket's number decides all of a ride's luck. So a ride is saved as its number and its moves,
// a reload can't undo a fumble, and two friends with the same number get the same chute.
import random { Rng }
import ./board { Move }
import ./chute { Chute }
import ./ride { Grip, Ride }
import ./seating { Seating }

pub type Ticket = Int where 1 <= it <= 99_999, "Enter a number from 1 to 99999."

pub const fumble_chance = 0.5

pub fn fresh_ride(ticket: Ticket) -> Ride {
  var rng = random.new(ticket)
  Ride(Chute.shuffled(edit rng), Seating.shuffled(edit rng))
}

// Each turn has two streams of luck, so a rival's whims say nothing of how their grip will hold.
fn grip_on(ticket: Ticket, turn: Size) -> Grip {
  var rng = random.stream(ticket, 2 * turn + 1)
  if rng.chance(fumble_chance) { :slips } else { :firm }
}

pub fn whims_on(ticket: Ticket, turn: Size) -> Rng { random.stream(ticket, 2 * turn + 2) }

pub fn play(ticket: Ticket, edit ride: Ride, move: Move) -> Bool {
  ride.play(move, grip_on(ticket, ride.board.turn))
}

// Returns none if one of the moves breaks the rules.
pub fn replay(ticket: Ticket, moves: [Move]) -> Ride? {
  var ride = fresh_ride(ticket)
  for move in moves {
    if not play(ticket, edit ride, move) { return none }
  }

  ride
}
