// A ticket's number decides all of a ride's luck. So a ride is saved as its number and its moves,
// a reload can't undo a fumble, and two friends with the same number get the same chute.
import random { Rng }
import ./board { Move, Start }
import ./chute { Chute }
import ./ride { Grip, Ride, after }
import ./seating { Seating }

// The claims on evenings and links spell this out as README.md does, so that a slip here shows.
pub const highest_ticket = 99_999

pub type Ticket = Int where 1 <= it <= highest_ticket, "Enter a number from 1 to 99999."

pub const fumble_chance = 0.5

// A ticket has many streams of luck, and no two uses share one. The shuffles have stream 0, and
// each turn has two more, so a rival's whims say nothing of how their grip will hold.
type Luck = grip | whims

fn stream_number(luck: Luck, turn: Size) -> Int { 2 * turn + 1 + Int(luck) }

pub proof fn no_luck_is_shared(luck: Luck, turn: Size, other_luck: Luck, other_turn: Size) {
  claim stream_number(luck, turn) != 0
  claim if stream_number(luck, turn) == stream_number(other_luck, other_turn) {
    luck == other_luck and turn == other_turn
  }
}

pub fn fresh_ride(ticket: Ticket, start: Start = Start {}) -> Ride {
  var rng = random.new(ticket)
  Ride(Chute.shuffled(edit rng), Seating.shuffled(edit rng), start)
}

fn grip_on(ticket: Ticket, turn: Size) -> Grip {
  claim before random.stream(seed, number) {
    seed == ticket and number == stream_number(:grip, turn)
  }

  var rng = random.stream(ticket, stream_number(:grip, turn))
  if rng.chance(fumble_chance) { :slips } else { :firm }
}

pub fn whims_on(ticket: Ticket, turn: Size) -> Rng {
  claim identical(result, random.stream(ticket, stream_number(:whims, turn)))

  random.stream(ticket, stream_number(:whims, turn))
}

pub fn play(ticket: Ticket, edit ride: Ride, move: Move) -> Bool {
  claim result == (old ride).board.allows(move)
  claim if result { ride.board.events.size == old ride.board.events.size + 1 }
  claim ride == played(ticket, old ride, move)

  ride.play(move, grip_on(ticket, ride.board.turn))
}

// The grip is this turn's own, whoever reaches and whatever has been played so far.
pub spec fn played(ticket: Ticket, ride: Ride, move: Move) -> Ride {
  after(ride, move, grip_on(ticket, ride.board.turn))
}

// The ride of someone who made these moves one at a time, if each was allowed.
pub spec fn ridden(ticket: Ticket, start: Start, moves: [Move]) -> Ride? {
  move = moves.last() else return fresh_ride(ticket, start: start)
  ride = try ridden(ticket, start, moves[..moves.size - 1])
  if ride.board.allows(move) { played(ticket, ride, move) } else { none }
}

pub proof fn a_broken_ride_stays_broken(ticket: Ticket, start: Start, moves: [Move], count: Size) {
  require count <= moves.size
  claim if ridden(ticket, start, moves[..count]) is none { ridden(ticket, start, moves) is none }

  if count < moves.size {
    a_broken_ride_stays_broken(ticket, start, moves[..moves.size - 1], count)
  }
}

// Returns none if one of the moves breaks the rules.
pub fn replay(ticket: Ticket, moves: [Move], start: Start = Start {}) -> Ride? {
  // The moves come from storage, so they could be anything.
  claim never panics

  // A reload gives back the very ride that you left.
  claim result == ridden(ticket, start, moves)

  // The review relies on this, since it steps through the moves and the events together.
  claim if result is some(replayed) { replayed.board.events.size == moves.size }

  var ride = fresh_ride(ticket, start: start)
  for made, move in moves {
    invariant ridden(ticket, start, moves[..made]) == ride

    if not play(ticket, edit ride, move) {
      proof a_broken_ride_stays_broken(ticket, start, moves, made + 1)
      return none
    }
  }

  ride
}
