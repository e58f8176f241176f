// What a link to a ride or an evening carries.
import ./ticket { Ticket }

// An evening goes by its first ticket.
pub data Link { ticket: Ticket, is_evening: Bool }

// Takes what an address gives for `ticket` and for `evening`. Returns none unless there's just one
// of them, and it's a ticket's number.
pub fn read_link(ticket: Str?, evening: Str?) -> Link? {
  // Anyone can write a link, so it could say anything.
  claim never panics
  claim (result is not none)
    == ((ticket is none) != (evening is none)
      and (ticket else evening else "").bytes.parse_digits(10) is some(number)
      and 1 <= number <= 99_999)
  claim if result is some(link) {
    (if link.is_evening { evening } else { ticket }) is some(named)
      and named.bytes.parse_digits(10) == link.ticket
  }

  (digits, is_evening) = match (ticket, evening) {
    (some(text), none) => (text, false)
    (none, some(text)) => (text, true)
    else => return none
  }

  Link { ticket: try Ticket.of(try digits.bytes.parse_digits(10)), is_evening }
}
