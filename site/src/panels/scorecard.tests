import test_tabs { BrowserTab, css, wait }
import ../rules/board { Move }
import ../rules/samples { scripted_ride }
import ../visits {
  finish_scripted, finish_scripted_evening, on_cards, open_evening, open_ride, set_moves,
}

with test_tabs

fn rows(tab: BrowserTab) -> List<Text> { tab.texts(css(".scorecard tr")) }

fn news(tab: BrowserTab) -> List<Text> { tab.texts(css(".news > *")) }

fn caught_on_cards(tab: BrowserTab) -> List<Text> {
  tab.texts(css(".queue li strong")).filter(name => {
    tab.has_text(css(".queue li", showing: name), "Caught bluffing")
  })
}

fn last_result(ticket: Int) -> BrowserTab {
  tab = open_evening(ticket)
  finish_scripted_evening(tab)
  tab
}

// On lap 1 of tickets 11 to 13, Vesper has horse 4. She peeks, and swaps for horse 1 or horse 3.
const for_horse_1: List<Move> = [:stay, :stay, :stay, :peek, :swap(:behind)]
const for_horse_3: List<Move> = [:stay, :stay, :stay, :peek, :swap(:ahead)]

test "each result has the points so far and the next ride's iron, and iron breaks a tie" {
  set_time_limit(120s)
  tab = open_evening(11)
  reloads = each(false, true)
  finish_scripted(tab)
  if reloads { tab.reload() }
  expect rows(tab) == ["Rider Ride 1 Total", "You 9 9", "Mabel 3 3", "Otto 2 2", "Vesper 3 3"]
  expect news(tab) == [
    "After ride 1 of 3",
    "Nobody bluffed in this ride.",
    "Iron for the next ride: You 9, Mabel 9, Otto 9, Vesper 9.",
  ]

  tab.click("Next ride")
  if reloads { tab.reload() }
  expect on_cards(tab, "total") == "9, 3, 2, 3" and rows(tab).is_empty()
  finish_scripted(tab)
  if reloads { tab.reload() }
  expect on_cards(tab, "iron") == "14, 13, 10, 13" and on_cards(tab, "total") == "9, 7, 15, 3"
  expect news(tab)[2] == "Iron for the next ride: You 11, Mabel 10, Otto 9, Vesper 10."

  tab.click("Next ride")
  finish_scripted(tab)
  if reloads { tab.reload() }
  expect rows(tab) == [
    "Rider Ride 1 Ride 2 Ride 3 Total",
    "You 9 0 2 11",
    "Mabel 3 4 8 15",
    "Otto 2 13 0 15",
    "Vesper 3 0 7 10",
  ]
  expect tab.is_visible("Mabel wins the ride") and news(tab)[0] == "Otto wins the evening"
  expect news(tab)[2].contains("Mabel 15, Otto 16")
}

test "the last result names the evening's winners" {
  set_time_limit(120s)
  (ticket, totals, winners) = each(
    (22, "14, 11, 12, 14", "You and Vesper share the evening"),
    (99_999, "12, 10, 12, 17", "Vesper wins the evening"),
  )
  tab = last_result(ticket)
  expect on_cards(tab, "total") == totals and news(tab)[0] == winners
  expect ticket != 22 or on_cards(tab, "iron") == "16, 16, 15, 16"
}

test "a bluffer is caught once the ride is over, and for the next ride alone" {
  tab = open_evening(11)
  moves = scripted_ride(11, opening: for_horse_1)
  set_moves(tab, moves[..moves.size - 1])
  expect not tab.screen().lower_ascii().contains("caught")
  finish_scripted(tab, opening: for_horse_1)
  expect news(tab)[1] == "Vesper was caught bluffing." and caught_on_cards(tab).is_empty()
  tab.click("Next ride")
  expect on_cards(tab, "iron") == "10, 9, 9, 7" and caught_on_cards(tab) == ["Vesper"]
  finish_scripted(tab)
  expect caught_on_cards(tab) == ["Vesper"] and news(tab)[1] == "Nobody bluffed in this ride."
  tab.click("Next ride")
  expect caught_on_cards(tab).is_empty()
}

test "a caught rider's swap is only a hunch, on the chute and in the review" {
  (opening, guess, marks) = each((for_horse_1[..], "21", 0), (List<Move>()[..], "55", 1))
  tab = open_evening(11)
  finish_scripted(tab, opening: opening)
  tab.click("Next ride")
  set_moves(tab, for_horse_3)
  expect tab.has_text(css(".journal"), "Vesper swapped with Otto, for horse 3.")
  expect tab.texts(css("[data-ring='3'] .ring text")) == ["{guess}%"]
  expect tab.count(css(".slot .tell")) == marks

  // The review opens on that swap.
  finish_scripted(tab, opening: for_horse_3)
  expect tab.attribute(css("#tip-guess-you-2"), "aria-label") == "Ring 3: {guess}%"
}

test "you can be caught too, but not by a swap for brass or a blind one" {
  (opening, is_caught) = each(
    ([Move.peek, Move.swap(:ahead)][..], true),
    ([Move.peek, Move.swap(:behind)][..], false),
    ([Move.swap(:ahead)][..], false),
  )
  tab = open_evening(11)
  finish_scripted(tab, opening: opening)
  expect tab.is_visible("You were caught bluffing.") == is_caught
  tab.click("Next ride")
  expect caught_on_cards(tab).has("You") == is_caught
  expect not is_caught or tab.texts(css(".rider-you .iron b")) == ["7"]
}

test "the third ride's bluffer is named, but isn't caught in another evening" {
  tab = open_evening(11)
  for _ in 0..2 {
    finish_scripted(tab)
    tab.click("Next ride")
  }

  finish_scripted(tab, opening: for_horse_3)
  expect news(tab)[1] == "Vesper was caught bluffing."
  tab.click("Another evening")
  expect caught_on_cards(tab).is_empty() and on_cards(tab, "total") == "0, 0, 0, 0"
}

test "a single ride has no totals, and catches nobody" {
  tab = open_ride(11, moves: scripted_ride(11, opening: for_horse_1))
  expect tab.is_visible("Ride again") and tab.count(css(".scorecard, .total")) == 0
}

test "the last result fits a small phone" {
  set_time_limit(120s)
  tab = last_result(22)
  tab.resize(320, 600)
  wait(1s)
  expect not tab.overflows_horizontally(css("html"))
  expect not tab.overflows_horizontally(css(".scorecard :has(> table)"))
}
