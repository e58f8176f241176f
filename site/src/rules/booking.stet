// What you ask to climb on, whether at the booth, from a result or by a link.
import ./ticket { Ticket }

// An evening goes by its first ticket.
pub data Booking { ticket: Ticket, is_evening: Bool }

// What follows the page's own address, in a link to it.
pub fn Booking.query(self) -> Text {
  claim result == if @is_evening { "?evening={@ticket}" } else { "?ticket={@ticket}" }

  "?{if @is_evening { "evening" } else { "ticket" }}={@ticket}"
}

// Takes what an address gives for `ticket` and for `evening`. Returns none unless there's just one
// of them, and it's a ticket's number.
pub fn read_link(ticket: Str?, evening: Str?) -> Booking? {
  // Anyone can write a link, so it could say anything.
  claim never panics
  claim (result is not none)
    == ((ticket is none) != (evening is none)
      and (ticket else evening else "").bytes.parse_digits(10) is some(number)
      and 1 <= number <= 99_999)
  claim if result is some(link) {
    (if link.is_evening { evening } else { ticket }) is some(named)
      and named.bytes.parse_digits(10) == link.ticket
  }

  (digits, is_evening) = match (ticket, evening) {
    (some(text), none) => (text, false)
    (none, some(text)) => (text, true)
    else => return none
  }

  Booking { ticket: try Ticket.of(try digits.bytes.parse_digits(10)), is_evening }
}

// No ticket is lost or changed on its way to a friend.
pub proof fn a_link_reads_back(ticket: Ticket) {
  claim read_link("{ticket}", none) == Booking { ticket, is_evening: false }
  claim read_link(none, "{ticket}") == Booking { ticket, is_evening: true }
}
