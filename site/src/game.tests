import test_tabs { css, open_tab, wait }
import ./visits { journal, open_ride, take_turn, wait_for_your_turn }

with test_tabs

test "nothing happens until you've made the first move" {
  tab = open_tab("/")
  wait(20s)
  expect journal(tab).is_empty() and not tab.is_disabled("Stay put")
}

test "a reload in the middle of the rivals' turns carries on from there" {
  tab = open_ride(3)
  tab.click("Swap with Otto")
  tab.reload()
  wait_for_your_turn(tab)
  expect journal(tab)[0] == "You swapped with Otto, for horse 1." and tab.is_visible("Take one")
}

test "a saved ride that breaks the rules starts again" {
  tab = open_ride(3, moves: [:stay, :take_two])
  expect journal(tab).is_empty()
  take_turn(tab, "Peek")
  tab.reload()
  expect journal(tab) == ["You peeked at rings 1–6."]
}

test "a second tab follows the ride, and takes over if the first is closed" {
  first = open_ride(3)
  second = open_tab("/")
  take_turn(first, "Stay put")
  expect journal(second) == journal(first)
  first.click("Take one")
  first.close()
  wait_for_your_turn(second)
  expect second.is_visible("Stay put")
}

test "the ride goes on when nothing can be saved" {
  tab = open_ride(3)
  tab.set_storage_full(true)
  take_turn(tab, "Stay put")
  expect tab.has_text(css(".prompt"), "Your pass.")
}
