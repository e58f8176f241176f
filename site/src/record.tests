// When a ride counts in your record, and when it's practice.
import test_tabs { becomes_true, css, open_blank_tab, open_tab, role, wait }
import ./visits {
  climb_on, counted, finish_scripted, finish_with_real_rivals, journal, loss_warnings,
  losses_warned_of, open_on_save, open_ride, put_record, result_in, scripted_passes, up_to_ring_29,
}

with test_tabs

test "the booth warns of a loss, but Cancel, a reload, closing and a second tab cost nothing" {
  first = open_ride(11, moves: up_to_ring_29())
  first.click("New ride")
  expect first.is_visible("Ticket 11 will count as a loss in your record.")
  first.click("Cancel")
  first.reload()
  open_tab("/").close()
  first.close()

  tab = open_tab("/")
  expect counted(tab).is_empty()
  tab.click("Take one")

  // The ride has ended, though its last move is still being acted out.
  expect losses_warned_of(tab) == (false, false)
  climb_on(tab, 3)
  expect counted(tab) == [(11, true)]
}

test "you can climb off before your first move, but not after a peek" {
  tab = open_ride(3)
  expect losses_warned_of(tab) == (false, false)
  climb_on(tab, 5)
  tab.click("Peek")
  expect losses_warned_of(tab) == (true, false)
  climb_on(tab, 8)
  expect counted(tab) == [(5, false)]

  // Ticket 3 can still count, even if you leave it for itself.
  climb_on(tab, 3)
  tab.click("Stay put")
  climb_on(tab, 3)
  expect counted(tab) == [(5, false), (3, false)]
}

test "leaving a ticket that has already counted costs nothing" {
  tab = open_ride(11, moves: up_to_ring_29())
  tab.click("Take one")
  climb_on(tab, 11)
  tab.click("Stay put")
  expect losses_warned_of(tab) == (false, false)
  climb_on(tab, 3)
  expect counted(tab) == [(11, true)]
}

test "a saved ride that's damaged or can't be read costs nothing" {
  damaged = each(
    `{"ticket":3,"moves":["stay","take_two"]}`,
    `{"ticket":3,"moves":["dance"]}`,
    `{"ticket":0,"moves":["peek"]}`,
    `{"moves":["peek"]}`,
    `{"ticket":3,"mo`,
  )
  tab = open_on_save(damaged)
  wait(10s)
  expect losses_warned_of(tab) == (false, false)
  climb_on(tab, 5)
  expect counted(tab).is_empty()
}

test "a booth that's open stops warning when a rival ends the ride" {
  tab = open_ride(5, moves: scripted_passes(18, :take_one))
  tab.click("New ride")
  expect tab.texts(loss_warnings()).size == 1
  expect becomes_true(60s, () => tab.is_visible(css(".podium")))
  expect not tab.has_text(role(:dialog), "loss")
}

test "a ride that's left in two tabs is one loss" {
  tabs = [open_ride(3, moves: [:peek]), open_tab("/")]
  for tab in tabs { tab.click("New ride") }
  for tab in tabs { tab.click("Climb on") }
  for tab in tabs {
    expect counted(tab) == [(3, false)] and journal(tab).is_empty()
  }
}

test "a finish that counts isn't called practice, before or after a reload" {
  tab = open_ride(11, moves: up_to_ring_29())
  expect losses_warned_of(tab) == (true, false)
  tab.reload()
  tab.click("Take one")
  expect result_in(tab) == (false, "You've won 1 of 1 ride.")
  expect tab.is_visible("You win the ride!") and tab.texts(css(".step span"))[0] == "9 points"
  tab.reload()
  expect result_in(tab) == (false, "You've won 1 of 1 ride.")
}

test "a ticket counts once in your record, however often you ride it" {
  set_time_limit(120s)
  tab = open_ride(11, moves: up_to_ring_29())
  finish_with_real_rivals(tab)
  expect tab.is_visible("You win the ride!") and tab.is_visible("You've won 1 of 1 ride.")
  tab.reload()
  tab.click("New ride")
  tab.type(css("dialog input"), "11")
  tab.click("Climb on")
  finish_with_real_rivals(tab)
  expect tab.is_visible("You've won 1 of 1 ride.")
  expect tab.is_visible("This ride was practice: its ticket had already counted.")
}

test "a ride that a rival ends is recorded too" {
  tab = open_ride(5, moves: scripted_passes(18, :take_one))
  finish_with_real_rivals(tab)
  expect tab.is_visible("You've won 0 of 1 ride.")
}

test "a shared win counts as a win, beside the other tickets in your record" {
  // Ring 30 is the last brass, and it brings you level with Mabel on both points and iron.
  tab = open_ride(172, moves: scripted_passes(29, :take_one))
  put_record(tab, `[{"ticket":5,"is_win":false},{"ticket":900,"is_win":true}]`)
  finish_with_real_rivals(tab)
  expect tab.is_visible("You and Mabel share the win")
    and tab.is_visible("You've won 2 of 3 rides.")
}

test "a ticket that you left is practice when you finish it, and the next one isn't" {
  set_time_limit(120s)
  tab = open_ride(11, moves: up_to_ring_29())
  tab.click("Quick")
  climb_on(tab, 11)
  finish_with_real_rivals(tab)
  expect result_in(tab) == (true, "You've won 0 of 1 ride.")
  tab.reload()
  expect result_in(tab) == (true, "You've won 0 of 1 ride.")
  expect result_in(open_tab("/")) == (true, "You've won 0 of 1 ride.")

  next = open_ride(5, moves: scripted_passes(18, :take_one))
  expect result_in(next) == (false, "You've won 0 of 2 rides.")
  expect result_in(tab) == (false, "You've won 0 of 2 rides.")
}

test "an older save keeps its record, and is practice only if it had yet to be finished" {
  is_finished = each(true, false)
  earlier = `[{"ticket":900,"is_win":true},{"ticket":11,"is_win":false}]`
  put_record(open_blank_tab(), earlier)
  tab = open_ride(
    11,
    moves: if is_finished { scripted_passes(29, :take_one) } else { up_to_ring_29() },
  )
  if not is_finished { tab.click("Take one") }
  expect result_in(tab) == (not is_finished, "You've won 1 of 2 rides.")
  tab.reload()
  expect result_in(tab) == (not is_finished, "You've won 1 of 2 rides.")
  expect counted(tab) == [(900, true), (11, false)]
}

test "a record that can't be read starts again from nothing" {
  put_record(open_blank_tab(), "nonsense")
  tab = open_ride(11)
  finish_scripted(tab)
  expect result_in(tab) == (false, "You've won 1 of 1 ride.")
}

test "a ride that ends in three tabs counts once, and none calls it practice" {
  tabs = [open_ride(5, moves: scripted_passes(18, :take_one)), open_tab("/"), open_tab("/")]
  for tab in tabs { expect result_in(tab) == (false, "You've won 0 of 1 ride.") }
  tabs[0].reload()
  expect result_in(tabs[0]) == (false, "You've won 0 of 1 ride.")
}

test "a finish isn't practice just because another tab made it a moment sooner" {
  tab = open_ride(11, moves: up_to_ring_29())
  put_record(tab, `[{"ticket":11,"is_win":true}]`, is_heard: false)
  tab.click("Take one")
  expect result_in(tab) == (false, "You've won 1 of 1 ride.")
}

test "a tab that was hidden while its ride was left elsewhere catches up" {
  tab = open_ride(11, moves: up_to_ring_29())
  tab.hide()
  other = open_tab("/")
  climb_on(other, 3)
  other.click("Peek")
  tab.show()
  climb_on(tab, 5)
  expect counted(tab) == [(11, false), (3, false)]
}
