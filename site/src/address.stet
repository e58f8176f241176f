// The page's address, which may be a friend's link. Stet's router can't read it for us, since that
// fails to start if the address has a name or a password.
import browser
import widgets/toasts
import ./rules/booking { Booking, read_link }

// Returns none if there's no link. One that can't be used is refused, and cleared.
pub fn find_link() -> Booking? {
  query = URLSearchParams(window.location.search)
  (ticket, evening) = (query.get("ticket"), query.get("evening"))
  if ticket is none and evening is none { return none }
  link = read_link(ticket, evening)
  if link is none {
    clear()
    toasts.show("That link has no ticket we can use.", kind: :warning, duration: 0s)
  }

  link
}

// Takes the link out of the address, so that a reload doesn't open it again.
pub fn clear() {
  // The browser refuses a new address unless it has the same name and password. `document.url` has
  // those, and `window.location` doesn't.
  window.history.replace_state(none, "", document.url.cut('#').0.cut('?').0)
}

pub fn link_to(booking: Booking) -> Text { own_address() + booking.query() }

// It has no name, password, query or fragment.
fn own_address() -> Text { "{window.location.origin}{window.location.pathname}" }
