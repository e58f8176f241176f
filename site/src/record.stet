// How many of your rides and evenings on this device have counted, and how many of those you won.
import storage
import ./rules/evening { Evening }
import ./rules/outcomes { Outcome, count_once, has_counted, is_spoiled }
import ./rules/ticket { Ticket }

live saved = storage.slot("brass-ring-record", List<Outcome>())
live saved_evenings = storage.slot("brass-ring-evenings", List<Outcome>())

pub live rides = @saved.value.size
pub live wins = @saved.value.count(outcome => outcome.is_win)
pub live evenings = @saved_evenings.value.size
pub live evening_wins = @saved_evenings.value.count(outcome => outcome.is_win)

pub fn has(ticket: Ticket) -> Bool { has_counted(@saved.value, ticket) }

pub fn spoils(evening: Evening, rides_finished: Size) -> Bool {
  is_spoiled(evening, rides_finished, @saved.value, @saved_evenings.value)
}

pub fn add(ticket: Ticket, is_win: Bool) {
  @saved.change(list => count_once(edit list, Outcome { ticket, is_win }))
}

pub fn add_evening(evening: Evening, is_win: Bool) {
  latest = Outcome { ticket: evening.first_ticket, is_win }
  @saved_evenings.change(list => count_once(edit list, latest))
}
