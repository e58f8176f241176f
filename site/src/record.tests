import json
import test_tabs { BrowserTab, becomes_true, css, open_blank_tab, open_tab, role, wait }
import ./rules/board { Move }
import ./visits { climb_on, journal, open_ride, plain_moves }

with test_tabs

// On ticket 11, this brings you to your pass at ring 29, which is the last brass.
fn up_to_ring_29() -> List<Move> { plain_moves(28, :take_one) + List.filled(4, Move.stay) }

// Each ticket that has counted, and whether you won it.
fn counted(tab: BrowserTab) -> List<(Int, Bool)> {
  text = tab.stored(:local, "brass-ring-record") else return []
  json.decode<List<Outcome>>(text).map(outcome => (outcome.ticket, outcome.is_win))
}

fn booth_warns(tab: BrowserTab) -> Bool {
  tab.click("New ride")
  warns = tab.has_text(role(:dialog), "will count as a loss")
  tab.click("Cancel")
  warns
}

test "the booth warns of a loss, but Cancel, a reload, closing and a second tab cost nothing" {
  first = open_ride(11, moves: up_to_ring_29())
  first.click("New ride")
  expect first.is_visible("Ticket 11 will count as a loss in your record.")
  first.click("Cancel")
  first.reload()
  open_tab("/").close()
  first.close()

  tab = open_tab("/")
  expect counted(tab).is_empty()
  tab.click("Take one")

  // The ride has ended, though its last move is still being acted out.
  expect not booth_warns(tab)
  climb_on(tab, 3)
  expect counted(tab) == [(11, true)]
}

test "you can climb off before your first move, but not after a peek" {
  tab = open_ride(3)
  expect not booth_warns(tab)
  climb_on(tab, 5)
  tab.click("Peek")
  expect booth_warns(tab)
  climb_on(tab, 8)
  expect counted(tab) == [(5, false)]

  // Ticket 3 can still count, even if you leave it for itself.
  climb_on(tab, 3)
  tab.click("Stay put")
  climb_on(tab, 3)
  expect counted(tab) == [(5, false), (3, false)]
}

test "leaving a ticket that has already counted costs nothing" {
  tab = open_ride(11, moves: up_to_ring_29())
  tab.click("Take one")
  climb_on(tab, 11)
  tab.click("Stay put")
  expect not booth_warns(tab)
  climb_on(tab, 3)
  expect counted(tab) == [(11, true)]
}

test "a saved ride that's damaged or can't be read costs nothing" {
  damaged = each(
    `{"ticket":3,"moves":["stay","take_two"]}`,
    `{"ticket":3,"moves":["dance"]}`,
    `{"ticket":0,"moves":["peek"]}`,
    `{"moves":["peek"]}`,
    `{"ticket":3,"mo`,
  )
  tab = open_blank_tab()
  tab.store(:local, "brass-ring-ride", damaged)
  tab.visit("/")
  wait(10s)
  expect not booth_warns(tab)
  climb_on(tab, 5)
  expect counted(tab).is_empty()
}

test "a booth that's open stops warning when a rival ends the ride" {
  tab = open_ride(5, moves: plain_moves(18, :take_one))
  tab.click("New ride")
  expect tab.has_text(role(:dialog), "will count as a loss")
  expect becomes_true(60s, () => tab.is_visible(css(".podium")))
  expect not tab.has_text(role(:dialog), "loss")
}

test "a ride that's left in two tabs is one loss" {
  tabs = [open_ride(3, moves: [:peek]), open_tab("/")]
  for tab in tabs { tab.click("New ride") }
  for tab in tabs { tab.click("Climb on") }
  for tab in tabs {
    expect counted(tab) == [(3, false)] and journal(tab).is_empty()
  }
}
