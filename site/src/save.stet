// The form in which your progress is saved, and how it's read back.
import json { Json }
import ./progress { Practice, Progress }
import ./rules/board { Move }
import ./rules/booking { Booking }
import ./rules/evening { Evening, replay_evening }
import ./rules/ticket { Ticket }

// `earlier` has the moves of each ride before the one in play.
data SavedEvening { first_ticket: Ticket, earlier: List<List<Move>>, is_practice_evening: Bool }
SavedEvening is Json { is_practice_evening as "is_practice" }

// With no ticket, it's what a new device has.
pub data Saved {
  ticket: Ticket? = none,
  moves: List<Move> = [],
  is_practice_ride: Bool = false,
  evening: SavedEvening? = none,
}

pub Saved is Json { is_practice_ride as "is_practice" }

pub fn Saved.from(progress: Progress) -> Saved {
  Saved {
    ticket: progress.ticket,
    moves: progress.moves,
    is_practice_ride: progress.practice.ride,
    evening: progress.evening.map(evening => saved_evening(evening, progress.practice.evening)),
  }
}

// An evening that has just moved on to another ride.
pub fn Saved.before_ride(evening: Evening, is_practice_evening: Bool) -> Saved {
  Saved { ticket: evening.ticket(), evening: saved_evening(evening, is_practice_evening) }
}

fn saved_evening(evening: Evening, is_practice_evening: Bool) -> SavedEvening {
  earlier = evening.earlier.map(past => past.moves)
  SavedEvening { first_ticket: evening.first_ticket, earlier, is_practice_evening }
}

// Returns none if the save breaks the rules, or has no ticket.
pub fn Saved.load(self) -> Progress? {
  ticket = try @ticket
  evening = match @evening {
    some(kept) => some(try replay_evening(kept.first_ticket, kept.earlier))
    none => none
  }

  var progress = try Progress.replayed(ticket, @moves, evening)
  progress.practice = Practice {
    ride: @is_practice_ride,
    evening: @evening?.is_practice_evening else false,
  }

  progress
}

// What was being ridden, which even a damaged save may tell.
pub fn Saved.booking(self) -> Booking? {
  Booking { ticket: try (@evening?.first_ticket else @ticket), is_evening: @evening is not none }
}
