// How many of your rides on this device have counted, and how many of those you won.
import storage
import ./rules/outcomes { Outcome, count_once, has_counted }
import ./rules/ticket { Ticket }

live saved = storage.slot("brass-ring-record", List<Outcome>())

pub live rides = @saved.value.size
pub live wins = @saved.value.count(outcome => outcome.is_win)

pub fn has(ticket: Ticket) -> Bool { has_counted(@saved.value, ticket) }

pub fn add(ticket: Ticket, is_win: Bool) {
  @saved.change(list => count_once(edit list, Outcome { ticket, is_win }))
}
