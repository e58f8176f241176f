import test_tabs { css, open_tab, wait }
import ./minds/rivals { choose }
import ./rules/ticket { fresh_ride, play, whims_on }
import ./visits { held_ticket, journal, open_ride, put_save, take_turn, wait_for_your_turn }
import ./words { narrate }

with test_tabs

test "nothing happens until you've made the first move" {
  tab = open_tab("/")
  wait(20s)
  expect journal(tab).is_empty() and not tab.is_disabled("Stay put")
}

test "a reload in the middle of the rivals' turns carries on from there" {
  tab = open_ride(3)
  tab.click("Swap with Otto")
  tab.reload()
  wait_for_your_turn(tab)
  expect journal(tab)[0] == "You swapped with Otto, for horse 1." and tab.is_visible("Take one")
}

test "two tabs agree on one new ticket when the ride is erased" {
  tabs = [open_ride(3), open_tab("/")]
  put_save(tabs[0], `{}`)
  wait(10s)
  expect held_ticket(tabs[0]) == held_ticket(tabs[1])
}

test "a second tab follows the ride, and takes over if the first is closed" {
  first = open_ride(3)
  second = open_tab("/")
  take_turn(first, "Stay put")
  expect journal(second) == journal(first)
  first.click("Take one")
  first.close()
  wait_for_your_turn(second)
  expect second.is_visible("Stay put")
}

test "a second tab leaves the rivals to the tab that's playing" {
  first = open_ride(3)
  second = open_tab("/")
  first.click("Swap with Otto")
  wait(1s)
  expect first.is_visible("Trade you!")
  expect journal(second) == ["You swapped with Otto, for horse 1."]
}

test "two tabs that open on a rival's turn play the same ride as one tab does" {
  alone = open_ride(3, moves: [:stay])
  wait_for_your_turn(alone)
  expected = journal(alone)
  alone.close()

  tabs = [open_ride(3, moves: [:stay]), open_ride(3, moves: [:stay])]
  for tab in tabs {
    wait_for_your_turn(tab)
    expect journal(tab) == expected
  }
}

test "the ride goes on when nothing can be saved" {
  tab = open_ride(3)
  tab.set_storage_full(true)
  take_turn(tab, "Stay put")
  expect tab.has_text(css(".prompt"), "Your pass.")
}

test "rivals who haven't peeked follow the one who has" {
  // Ticket 8 has brass in ring 1, and Otto on the first horse.
  tab = open_ride(8)
  take_turn(tab, "Stay put")
  expect journal(tab)[1..6] == [
    "Mabel peeked at rings 1–6.",
    "Mabel swapped with Otto, for horse 1.",
    "Otto swapped with Mabel, for horse 1.",
    "Vesper swapped with Otto, for horse 1.",
    "Vesper took a brass ring!",
  ]
}

test "a fumble leaves the chute as it was, and a reload doesn't undo it" {
  tab = open_ride(11, moves: [:stay, :stay, :stay, :stay])
  tab.click("Take two")
  expect tab.is_visible("Fumbled!") and tab.count(css(".caught")) == 0
  tab.reload()
  expect journal(tab).last() == "You reached for two and fumbled."
  expect tab.is_visible("30 rings left, 5 brass")
}

test "a firm grip takes two rings, in their order" {
  tab = open_ride(3, moves: [:stay, :stay, :stay, :stay, :take_one])
  tab.press("2")
  expect journal(tab).last() == "You took iron, then brass!" and tab.count(css(".caught")) == 2
  expect tab.is_visible("27 rings left, 4 brass")
  expect tab.texts(css(".queue .rider-you b")) == ["2", "5", "2"]
}

test "on the page, rivals move by their own views, though you peek whenever you can" {
  set_time_limit(120s)
  ticket = each(3, 5, 8)
  tab = open_ride(ticket)
  tab.click("Quick")
  var expected = fresh_ride(ticket)
  while expected.board.lap() < 2 {
    (mover, turn) = (expected.board.mover(), expected.board.turn)
    if mover != :you {
      expect play(ticket, edit expected, choose(expected.view_for(mover), whims_on(ticket, turn)))
      continue
    }

    wait_for_your_turn(tab)
    expect journal(tab) == expected.board.events.map(narrate)
    for (key, move) in [("p", Move.peek), ("s", Move.stay), ("2", Move.take_two)] {
      if play(ticket, edit expected, move) {
        tab.press(key)
        break
      }
    }
  }
}
