import test_tabs { css, role, wait }
import ./visits { journal, open_ride, scripted_passes, wait_for_your_turn }

with test_tabs

test "each horse is drawn with its one rider" {
  tab = open_ride(3)
  for horse, name in ["Otto", "You", "Mabel", "Vesper"] {
    expect tab.texts(css(".mount[data-horse='{horse + 1}'] .name")) == [name]
  }
}

test "each trading key makes its move" {
  (key, line) = each(
    ("p", "You peeked at rings 1–6."),
    ("a", "You swapped with Otto, for horse 1."),
    ("s", "You stayed put."),
    ("d", "You swapped with Mabel, for horse 3."),
  )
  tab = open_ride(3)
  tab.press(key)
  expect journal(tab) == [line]
}

test "a key does nothing in the wrong half of a lap, or on a rival's turn" {
  tab = open_ride(3)
  for key in ["1", "2", "0", "s", "s", "p"] { tab.press(key) }
  expect journal(tab) == ["You stayed put."]
  wait_for_your_turn(tab)
  tab.press("0")
  expect journal(tab).last() == "You let it go by."
}

test "keys make no moves behind the rules" {
  tab = open_ride(3)
  tab.click("How to ride")
  expect tab.has_text(role(:dialog), "A peek costs 2 iron and shows the next 6 rings.")
  expect tab.has_text(role(:dialog), "starts the next ride with 4 iron, plus half")
  expect tab.has_text(role(:dialog), "Copy link gives you a link to the ride or evening")
  tab.press("p")
  tab.click("Back to the ride")
  expect journal(tab).is_empty() and not tab.is_visible(role(:dialog))
}

test "the ride and its review fit a small phone" {
  tab = open_ride(3, moves: scripted_passes(each(0, 21), :take_one))
  tab.resize(340, 700)
  wait(1s)
  expect not tab.overflows_horizontally(css("html"))
}

test "random clicks and reloads break nothing" {
  set_time_limit(120s)
  open_ride(3).run_random_steps(60)
}
