// Which rides and evenings count in your record.
import json { Json }
import ./board { Board }
import ./evening { Evening }
import ./ticket { Ticket }

// An evening's outcome goes by its first ticket.
pub data Outcome { ticket: Ticket, is_win: Bool }
pub Outcome is Json

pub fn has_counted(outcomes: [Outcome], ticket: Ticket) -> Bool {
  outcomes.any(outcome => outcome.ticket == ticket)
}

// Only a ticket's first outcome counts, since a ride gives away its chute.
pub fn count_once(edit outcomes: List<Outcome>, latest: Outcome) {
  claim outcomes
    == if has_counted(old outcomes, latest.ticket) { old outcomes } else { old outcomes + [latest] }

  // No result ever changes, and no ticket comes to count twice.
  claim every place, earlier in old outcomes { outcomes.get(place) == earlier }
  claim every ticket: Ticket {
    times_counted(outcomes, ticket)
      == if ticket == latest.ticket {
        max(times_counted(old outcomes, ticket), 1)
      } else {
        times_counted(old outcomes, ticket)
      }
  }

  if not has_counted(outcomes, latest.ticket) { outcomes.push(latest) }
}

spec fn times_counted(outcomes: [Outcome], ticket: Ticket) -> Int {
  outcomes.count(outcome => outcome.ticket == ticket)
}

// From your first move until the end, you can't climb on another ride without leaving this one.
pub fn is_underway(board: Board) -> Bool {
  board.events.any(event => event.rider == :you) and not board.is_over()
}

// An evening is underway between its rides too.
pub fn is_evening_underway(evening: Evening, board: Board) -> Bool {
  has_moved = not evening.earlier.is_empty() or board.events.any(event => event.rider == :you)
  has_moved and not evening.is_over(board)
}

// Whether it's too late for an evening to count, since it already has, or so has a ticket that it
// has yet to finish. `finished` says how many of its rides are over.
pub fn is_spoiled(evening: Evening, finished: Size, rides: [Outcome], evenings: [Outcome]) -> Bool {
  require finished <= 3
  claim result
    == (finished < 3
      and (times_counted(evenings, evening.first_ticket) > 0
        or any ride in finished..3 { times_counted(rides, evening.tickets()[ride]) > 0 }))

  to_come = evening.tickets()[finished..]
  if to_come.is_empty() { return false }
  has_counted(evenings, evening.first_ticket) or to_come.any(ticket => has_counted(rides, ticket))
}
