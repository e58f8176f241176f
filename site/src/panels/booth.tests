import test_tabs { css, role, wait }
import ../visits { journal, open_ride }

with test_tabs

test "a new ride stops the old one in mid-leap" {
  tab = open_ride(3)
  tab.click("Swap with Otto")
  tab.click("New ride")
  expect tab.is_visible("You'll leave the ride that you're on.")
  tab.type(css("dialog input"), "11")
  tab.click("Climb on")
  expect tab.count(css(".bubble")) == 0
  wait(10s)
  expect journal(tab).is_empty() and not tab.is_disabled("Peek")
  tab.reload()
  expect tab.texts(css(".queue .horse b")) == ["1", "2", "3", "4"]
  tab.click("New ride")
  expect tab.has_text(role(:dialog), "You hold ticket 11.")
}

test "a bad number is refused, and Cancel keeps your ride" {
  tab = open_ride(3, moves: [:peek])
  tab.click("New ride")
  tab.type(css("dialog input"), each("", "0", "100000", "brass"))
  expect tab.is_disabled("Climb on")
  tab.click("Cancel")
  expect journal(tab) == ["You peeked at rings 1–6."]
}

test "the booth opens with the focus on the ticket's number" {
  tab = open_ride(3)
  tab.click("New ride")
  expect tab.is_focused(css("dialog input"))
}
