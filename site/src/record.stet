// How many rides you've finished and won on this device.
import json { Json }
import storage
import ./rules/ticket { Ticket }

data Finish { ticket: Ticket, is_win: Bool }
Finish is Json

live finishes = storage.slot("brass-ring-record", List<Finish>())

pub live rides = @finishes.value.size
pub live wins = @finishes.value.count(finish => finish.is_win)

// A ticket counts only once, since its chute is shown at the end.
pub fn add(ticket: Ticket, is_win: Bool) {
  @finishes.change(list => {
    if not list.any(finish => finish.ticket == ticket) { list.push(Finish { ticket, is_win }) }
  })
}
