// When an evening counts in your record, and when it's practice.
import test_tabs { css, open_tab, role }
import ./rules/samples { scripted_ride }
import ./visits {
  begin_evening, booth_says_practice, calls_evening_practice, choose_evening, climb_on, counted,
  evenings_counted, finish_scripted, finish_scripted_evening, losses_warned_of, open_evening,
  open_ride, put_save, result_in, saved_ride, set_moves,
}

with test_tabs

test "an evening has its own line in the record, where a shared win is a win" {
  set_time_limit(120s)
  tab = open_evening(11)
  finish_scripted_evening(tab)
  expect tab.texts(css(".record")) == ["You've won 1 of 3 rides.", "You've won 0 of 1 evening."]
  begin_evening(tab, 22)
  finish_scripted_evening(tab)
  for _ in 0..2 {
    expect tab.texts(css(".record")) == ["You've won 1 of 6 rides.", "You've won 1 of 2 evenings."]
    expect not calls_evening_practice(tab) and losses_warned_of(tab) == (false, false)
    tab.reload()
  }
}

test "an evening on a ticket that has counted is practice, and costs nothing to leave" {
  set_time_limit(120s)
  tab = open_evening(99_999)
  finish_scripted_evening(tab)
  before = (counted(tab), evenings_counted(tab))
  expect before.0.map(outcome => outcome.0) == [99_999, 1, 2] and before.1 == [(99_999, false)]
  expect [99_996, 99_997, 2, 3].map(ticket => booth_says_practice(tab, ticket))
    == [false, true, true, false]
  begin_evening(tab, 2)
  expect tab.has_text(css(".which-ride"), "Practice evening")
  tab.click("Stay put")
  expect losses_warned_of(tab) == (false, false)
  climb_on(tab, 5)
  expect (counted(tab), evenings_counted(tab)) == before
}

test "leaving between rides loses the evening, and leaving a ride loses both" {
  tab = open_evening(11)
  expect losses_warned_of(tab) == (false, false)
  finish_scripted(tab)
  presses = each(0..3)
  for button in ["Next ride", "Stay put"][..presses] { tab.click(button) }
  has_moved = presses == 2
  expect losses_warned_of(tab) == (has_moved, true)
  climb_on(tab, 3)
  expect counted(tab) == if has_moved { [(11, true), (12, false)][..] } else { [(11, true)] }
  expect evenings_counted(tab) == [(11, false)] and booth_says_practice(tab, 12) == has_moved
}

test "the same evening afresh is free before your first move, and then a loss and practice" {
  tab = open_evening(11)
  begin_evening(tab, 11)
  expect not tab.has_text(css(".which-ride"), "Practice") and evenings_counted(tab).is_empty()
  tab.click("Peek")
  expect losses_warned_of(tab) == (true, true) and booth_says_practice(tab, 11)
  begin_evening(tab, 11)
  finish_scripted_evening(tab)
  expect calls_evening_practice(tab) and evenings_counted(tab) == [(11, false)]
}

test "the ride that you leave can make an evening practice, though its other rides count" {
  set_time_limit(120s)
  tab = open_ride(12)
  tab.click("Peek")
  choose_evening(tab, 11)
  expect tab.is_visible("Ticket 12 will count as a loss in your record.")
  expect tab.has_text(role(:dialog), "will be practice")
  tab.click("Climb on")
  for ride in 1..=3 {
    finish_scripted(tab)
    for _ in 0..2 {
      expect result_in(tab).0 == (ride == 2) and calls_evening_practice(tab) == (ride == 3)
      tab.reload()
    }

    expect losses_warned_of(tab) == (false, false)
    if ride < 3 { tab.click("Next ride") }
  }

  expect tab.texts(css(".record")) == ["You've won 1 of 3 rides."]
}

test "a damaged evening costs nothing, and can't count on a ticket that it had finished" {
  tab = open_evening(11)
  finish_scripted(tab)
  tab.click("Next ride")
  tab.click("Peek")
  damage = each(`"take_two"`, `"dance"`)
  put_save(tab, saved_ride(tab).replace(`"peek"`, damage))
  tab.reload()
  expect losses_warned_of(tab) == (false, false)
  if damage == `"take_two"` {
    tab.click("Stay put")
    expect tab.has_text(css(".which-ride"), "Practice") and losses_warned_of(tab) == (false, false)
  }

  climb_on(tab, 3)
  expect counted(tab) == [(11, true)] and evenings_counted(tab).is_empty()
}

test "an old save that's put back can't count an evening on a ticket that has counted since" {
  tab = open_evening(22)
  unspoiled = saved_ride(tab)
  climb_on(tab, each(22, 23, 24))
  tab.click("Peek")
  climb_on(tab, 3)
  put_save(tab, unspoiled)
  finish_scripted_evening(tab)
  expect calls_evening_practice(tab) and evenings_counted(tab).is_empty()
}

test "an evening that's saved as practice stays so, though its ride still counts" {
  tab = open_tab("/?evening=11")
  tab.click("Peek")
  expect saved_ride(tab)
    == `{"ticket":11,"moves":["peek"],"is_practice":false,"evening":{"first_ticket":11,"earlier":[],"is_practice":false}}`
  put_save(tab, saved_ride(tab).replace("false}}", "true}}"))
  tab.reload()
  expect tab.texts(css(".which-ride")) == ["Practice evening Ride 1 of 3"]
  expect losses_warned_of(tab) == (true, false)
  climb_on(tab, 3)
  expect counted(tab) == [(11, false)] and evenings_counted(tab).is_empty()
}

test "an evening that ends in three tabs counts once, and none calls it practice" {
  first = open_evening(22)
  for _ in 0..2 {
    finish_scripted(first)
    first.click("Next ride")
  }

  moves = scripted_ride(24)
  set_moves(first, moves[..moves.size - 1])
  first.close()
  for tab in [open_tab("/"), open_tab("/"), open_tab("/")] {
    expect result_in(tab) == (false, "You've won 0 of 3 rides.You've won 1 of 1 evening.")
    expect not calls_evening_practice(tab)
  }
}

test "an evening that's left in two tabs is one loss" {
  tabs = [open_evening(11), open_tab("/")]
  tabs[0].click("Peek")
  for tab in tabs { tab.click("New ride") }
  for tab in tabs { tab.click("Climb on") }
  expect counted(tabs[0]) == [(11, false)] and evenings_counted(tabs[0]) == [(11, false)]
}
