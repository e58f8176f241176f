// The page's address, which may be a friend's link.
import browser
import router
import widgets/toasts
import ./rules/links { Link, read_link }

// Takes the link out of the address, so that a reload doesn't open it again. Returns none if
// there's no link, or it can't be used.
pub fn take_link() -> Link? {
  (ticket, evening) = (router.query("ticket"), router.query("evening"))
  if ticket is none and evening is none { return none }
  window.history.replace_state(none, "", own_address())
  link = read_link(ticket, evening)
  if link is none {
    toasts.show("That link has no ticket we can use.", kind: :warning, duration: 0s)
  }

  link
}

pub fn of_link(link: Link) -> Text { own_address() + link.query() }

// It has no query and no fragment.
fn own_address() -> Text { "{window.location.origin}{window.location.pathname}" }
