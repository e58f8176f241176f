// Which rides count in your record.
import json { Json }
import ./board { Board }
import ./ticket { Ticket }

pub data Outcome { ticket: Ticket, is_win: Bool }
pub Outcome is Json

pub fn has_counted(outcomes: [Outcome], ticket: Ticket) -> Bool {
  outcomes.any(outcome => outcome.ticket == ticket)
}

// Only a ticket's first outcome counts, since a ride gives away its chute.
pub fn count_once(edit outcomes: List<Outcome>, latest: Outcome) {
  claim outcomes
    == if has_counted(old outcomes, latest.ticket) { old outcomes } else { old outcomes + [latest] }

  // No result ever changes, and no ticket comes to count twice.
  claim every place, earlier in old outcomes { outcomes.get(place) == earlier }
  claim every ticket: Ticket {
    times_counted(outcomes, ticket)
      == if ticket == latest.ticket {
        max(times_counted(old outcomes, ticket), 1)
      } else {
        times_counted(old outcomes, ticket)
      }
  }

  if not has_counted(outcomes, latest.ticket) { outcomes.push(latest) }
}

spec fn times_counted(outcomes: [Outcome], ticket: Ticket) -> Int {
  outcomes.count(outcome => outcome.ticket == ticket)
}

// From your first move until the end, you can't climb on another ride without leaving this one.
pub fn is_underway(board: Board) -> Bool {
  board.events.any(event => event.rider == :you) and not board.is_over()
}
