// Playing an evening on the page, from one ride to the next.
import test_tabs { css, open_tab, wait }
import ./rules/board { Move }
import ./visits {
  choose_evening, climb_on, finish_scripted, finish_with_real_rivals, held_ticket, journal,
  on_cards, open_evening, open_ride, put_save, saved_ride, set_moves, take_turn, whereabouts,
}

with test_tabs

test "a newcomer starts on a single ride, and so does anyone who doesn't ask for an evening" {
  tab = open_tab("/")
  expect tab.count(css(".which-ride")) == 0
  choose_evening(tab, 99_999)
  expect tab.is_visible("Three rides, on tickets 99999, 1 and 2.")
  tab.click("Climb on")
  expect whereabouts(tab) == "Ride 1 of 3. You hold ticket 99999."
  climb_on(tab, 5)
  expect tab.count(css(".which-ride")) == 0
}

test "an evening's first ride plays just as a single ride does" {
  single = open_ride(8)
  take_turn(single, "Stay put")
  expected = (journal(single), single.texts(css(".ring text")), on_cards(single, "iron"))
  single.close()

  tab = open_evening(8)
  take_turn(tab, "Stay put")
  expect (journal(tab), tab.texts(css(".ring text")), on_cards(tab, "iron")) == expected
}

test "each result waits for Next ride, and the last offers another evening" {
  set_time_limit(120s)
  tab = open_evening(11)
  for (place, iron) in [
    ("Ride 2 of 3. You hold ticket 12.", "9, 9, 9, 9"),
    ("Ride 3 of 3. You hold ticket 13.", "11, 10, 9, 10"),
  ] {
    finish_scripted(tab)
    wait(1m)
    tab.reload()
    expect tab.is_visible(css(".podium")) and tab.is_visible(css(".review .truth"))
    tab.click("Next ride")
    for visit in [tab, open_tab("/")] {
      expect whereabouts(visit) == place and on_cards(visit, "iron") == iron
      expect journal(visit).is_empty() and on_cards(visit, "points") == "0, 0, 0, 0"
    }
  }

  finish_scripted(tab)
  expect not tab.is_visible("Next ride")
  tab.click("Another evening")
  expect tab.is_visible("Ride 1 of 3") and on_cards(tab, "iron") == "4, 4, 4, 4"
}

test "a later ride can spend the iron that was brought, and is still there after a reload" {
  tab = open_evening(11)
  finish_scripted(tab)
  tab.click("Next ride")

  // You pay for a peek and two swaps, which 4 iron wouldn't cover.
  lap = List.filled(4, Move.let_go) + [:stay, :stay, :stay]
  set_moves(tab, [Move.peek, :swap(:ahead), :stay, :stay, :stay] + lap + [:swap(:ahead)])
  tab.reload()
  expect journal(tab).size == 13 and tab.texts(css(".rider-you .iron b")) == ["3"]
}

test "pressing Next ride twice moves on once, and makes no move" {
  set_time_limit(120s)
  tab = open_evening(11)
  finish_scripted(tab)
  tab.resize(each(390, 1280), 800)
  tab.double_click("Next ride")
  expect whereabouts(tab) == "Ride 2 of 3. You hold ticket 12." and journal(tab).is_empty()
}

test "Next ride only catches up, in a tab that hasn't heard that another has moved on" {
  tab = open_evening(11)
  finish_scripted(tab)
  between_rides = saved_ride(tab)
  tab.click("Next ride")
  tab.click("Peek")
  has_finished = each(false, true)
  if has_finished { finish_scripted(tab) }
  (further_on, lines) = (saved_ride(tab), journal(tab))

  put_save(tab, between_rides)
  put_save(tab, further_on, is_heard: false)
  tab.click("Next ride")
  expect saved_ride(tab) == further_on and journal(tab) == lines
  expect held_ticket(tab).starts_with("You hold ticket 12.")
}

test "an evening goes on when nothing can be saved" {
  set_time_limit(120s)
  tab = open_evening(5)
  tab.click("Quick")
  tab.set_storage_full(true)
  finish_with_real_rivals(tab)
  tab.click("Next ride")
  expect whereabouts(tab) == "Ride 2 of 3. You hold ticket 6."
}
