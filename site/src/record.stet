// Your record on this device, and every decision about what counts in it.
import storage
import ./progress { Practice, Progress }
import ./rules/evening { Evening }
import ./rules/outcomes {
  Outcome, count_once, has_counted, is_evening_underway, is_spoiled, is_underway,
}
import ./rules/prizes { ride_standings }
import ./rules/ticket { Ticket }

live saved_rides = storage.slot("brass-ring-record", List<Outcome>())
live saved_evenings = storage.slot("brass-ring-evenings", List<Outcome>())

pub live rides = @saved_rides.value.size
pub live wins = @saved_rides.value.count(outcome => outcome.is_win)
pub live evenings = @saved_evenings.value.size
pub live evening_wins = @saved_evenings.value.count(outcome => outcome.is_win)

// Whether the move that has just been made ends a ride whose ticket has already counted. Ask before
// `count_finish`, after which the record has the ticket either way.
pub fn ends_practice_ride(progress: Progress) -> Bool {
  progress.board().is_over() and has_ticket(progress.ticket)
}

// This alone says whether an evening can count. `settled` is what was practice at the last move,
// and `finished` is how many of the evening's rides are over.
pub fn practice_now(settled: Practice, evening: Evening?, finished: Size) -> Practice {
  whole = evening else return settled

  // An evening is practice if it has ever been, if the ride that has just ended was, or if the
  // record already has what it has yet to finish, as when an old save is put back.
  Practice {
    ride: settled.ride,
    evening: settled.evening
      or settled.ride
      or is_spoiled(whole, finished, @saved_rides.value, @saved_evenings.value),
  }
}

// Whether the evening `next` would be practice, once you had left `progress` for it.
pub fn would_be_practice(next: Evening, progress: Progress) -> Bool {
  is_spoiled(next, 0, @saved_rides.value, @saved_evenings.value)
    or (loses_ride_if_left(progress) and next.tickets().has(progress.ticket))
}

pub data Losses { ride: Bool, evening: Bool }

// The booth warns of these, and `count_leaving` records them.
pub fn losses_if_left(progress: Progress, practice: Practice) -> Losses {
  Losses {
    ride: loses_ride_if_left(progress),
    evening: progress.evening is some(evening)
      and is_evening_underway(evening, progress.board())
      and not practice.evening,
  }
}

fn loses_ride_if_left(progress: Progress) -> Bool {
  is_underway(progress.board()) and not has_ticket(progress.ticket)
}

pub fn count_leaving(progress: Progress, losses: Losses) {
  if losses.evening and progress.evening is some(evening) { add_evening(evening, false) }
  if losses.ride { add_ride(progress.ticket, false) }
}

// Records the ride if it's over, and then its evening if that's over too. Its practice has to have
// been settled.
pub fn count_finish(progress: Progress) {
  board = progress.board()
  if not board.is_over() { return }
  add_ride(progress.ticket, ride_standings(board).champions().has(:you))
  evening = progress.evening else return
  if evening.is_over(board) and not progress.practice.evening {
    add_evening(evening, evening.champions(board).has(:you))
  }
}

fn has_ticket(ticket: Ticket) -> Bool { has_counted(@saved_rides.value, ticket) }

fn add_ride(ticket: Ticket, is_win: Bool) {
  @saved_rides.change(list => count_once(edit list, Outcome { ticket, is_win }))
}

fn add_evening(evening: Evening, is_win: Bool) {
  latest = Outcome { ticket: evening.first_ticket, is_win }
  @saved_evenings.change(list => count_once(edit list, latest))
}
