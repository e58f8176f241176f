import test_tabs { BrowserTab, css, open_tab, role, wait }
import ../visits { climb_on, journal, on_cards, open_evening, open_ride, ride_plainly, whereabouts }

with test_tabs

test "a new ride stops the old one in mid-leap" {
  tab = open_ride(3)
  tab.click("Swap with Otto")
  tab.click("New ride")
  expect tab.is_visible("You'll leave the ride that you're on.")
  tab.type(css("dialog input"), "11")
  tab.click("Climb on")
  expect tab.count(css(".bubble")) == 0
  wait(10s)
  expect journal(tab).is_empty() and not tab.is_disabled("Peek")
  tab.reload()
  expect tab.texts(css(".queue .horse b")) == ["1", "2", "3", "4"]
  tab.click("New ride")
  expect tab.has_text(role(:dialog), "You hold ticket 11.")
}

test "a bad number is refused, and Cancel keeps your ride" {
  tab = open_ride(3, moves: [:peek])
  tab.click("New ride")
  tab.type(css("dialog input"), each("", "0", "100000", "brass"))
  expect tab.is_disabled("Climb on")
  tab.click("Cancel")
  expect journal(tab) == ["You peeked at rings 1–6."]
}

test "the booth opens with the focus on the ticket's number" {
  tab = open_ride(3)
  tab.click("New ride")
  expect tab.is_focused(css("dialog input"))
}

// The path and the query of the link that the open booth copies.
fn copy_link(tab: BrowserTab) -> Text {
  tab.click("Copy link")
  expect tab.is_visible("Link copied.")
  link = tab.copied() else panic("a link was copied")
  expect link.starts_with("http")
  "/{link.split('/').list()[3..].join("/")}"
}

test "the link is for the ride that you're on, whatever is typed in the booth" {
  tab = open_ride(11, moves: [:peek])
  tab.click("New ride")
  tab.click(each("Single ride", "Evening"))
  tab.type(css("dialog input"), each("5", ""))
  expect not tab.is_visible("Link copied.")
  expect copy_link(tab) == "/?ticket=11"
  expect tab.has_text(role(:dialog), "You hold ticket 11.") and journal(tab).size == 1
  tab.click("Cancel")
  tab.click("New ride")
  expect not tab.is_visible("Link copied.")
}

test "an evening's link goes by its first ticket, and a friend starts it from the beginning" {
  tab = open_evening(11)
  ride_plainly(tab)
  tab.click("Next ride")
  tab.click("New ride")
  link = copy_link(tab)
  expect link == "/?evening=11"
  friend = open_tab(link, browser: "friend")
  expect whereabouts(friend) == "Ride 1 of 3. You hold ticket 11." and journal(friend).is_empty()
  expect on_cards(friend, "iron") == "4, 4, 4, 4" and on_cards(friend, "total") == "0, 0, 0, 0"
}

// test/folder.py tries a folder, and a browser that won't copy.
test "a link keeps the page's path, and nothing else from its address" {
  tab = open_ride(3)
  tab.visit(each("/index.html", "/index.html?from=mail#top", "/index.html?ticket=3&from=mail"))
  tab.click("New ride")
  expect copy_link(tab) == "/index.html?ticket=3"
}

test "the booth stops saying that a link was copied once you're on another ride" {
  tab = open_ride(11)
  tab.click("New ride")
  expect copy_link(tab) == "/?ticket=11"
  climb_on(open_tab("/"), 5)
  expect not tab.is_visible("Link copied.")
  expect copy_link(tab) == "/?ticket=5"
}
