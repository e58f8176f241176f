import random
import test_tabs { becomes_true, css, open_blank_tab, open_tab, role, wait }
import ./rules/samples { scripted_ride }
import ./visits {
  begin_evening, booth_says_practice, calls_evening_practice, choose_evening, climb_on, counted,
  evenings_counted, finish_scripted, finish_scripted_evening, finish_with_real_rivals, journal,
  loss_warnings, losses_warned_of, open_evening, open_on_save, open_ride, put_record, put_save,
  result_in, saved_ride, scripted_passes, set_moves, up_to_ring_29,
}

with test_tabs

test "the booth warns of a loss, but Cancel, a reload, closing and a second tab cost nothing" {
  first = open_ride(11, moves: up_to_ring_29())
  first.click("New ride")
  expect first.is_visible("Ticket 11 will count as a loss in your record.")
  first.click("Cancel")
  first.reload()
  open_tab("/").close()
  first.close()

  tab = open_tab("/")
  expect counted(tab).is_empty()
  tab.click("Take one")

  // The ride has ended, though its last move is still being acted out.
  expect losses_warned_of(tab) == (false, false)
  climb_on(tab, 3)
  expect counted(tab) == [(11, true)]
}

test "you can climb off before your first move, but not after a peek" {
  tab = open_ride(3)
  expect losses_warned_of(tab) == (false, false)
  climb_on(tab, 5)
  tab.click("Peek")
  expect losses_warned_of(tab) == (true, false)
  climb_on(tab, 8)
  expect counted(tab) == [(5, false)]

  // Ticket 3 can still count, even if you leave it for itself.
  climb_on(tab, 3)
  tab.click("Stay put")
  climb_on(tab, 3)
  expect counted(tab) == [(5, false), (3, false)]
}

test "leaving a ticket that has already counted costs nothing" {
  tab = open_ride(11, moves: up_to_ring_29())
  tab.click("Take one")
  climb_on(tab, 11)
  tab.click("Stay put")
  expect losses_warned_of(tab) == (false, false)
  climb_on(tab, 3)
  expect counted(tab) == [(11, true)]
}

test "a saved ride that's damaged or can't be read costs nothing" {
  damaged = each(
    `{"ticket":3,"moves":["stay","take_two"]}`,
    `{"ticket":3,"moves":["dance"]}`,
    `{"ticket":0,"moves":["peek"]}`,
    `{"moves":["peek"]}`,
    `{"ticket":3,"mo`,
  )
  tab = open_on_save(damaged)
  wait(10s)
  expect losses_warned_of(tab) == (false, false)
  climb_on(tab, 5)
  expect counted(tab).is_empty()
}

test "a booth that's open stops warning when a rival ends the ride" {
  tab = open_ride(5, moves: scripted_passes(18, :take_one))
  tab.click("New ride")
  expect tab.texts(loss_warnings()).size == 1
  expect becomes_true(60s, () => tab.is_visible(css(".podium")))
  expect not tab.has_text(role(:dialog), "loss")
}

test "a ride that's left in two tabs is one loss" {
  tabs = [open_ride(3, moves: [:peek]), open_tab("/")]
  for tab in tabs { tab.click("New ride") }
  for tab in tabs { tab.click("Climb on") }
  for tab in tabs {
    expect counted(tab) == [(3, false)] and journal(tab).is_empty()
  }
}

test "a finish that counts isn't called practice, before or after a reload" {
  tab = open_ride(11, moves: up_to_ring_29())
  expect losses_warned_of(tab) == (true, false)
  tab.reload()
  tab.click("Take one")
  expect result_in(tab) == (false, "You've won 1 of 1 ride.")
  expect tab.is_visible("You win the ride!") and tab.texts(css(".step span"))[0] == "9 points"
  tab.reload()
  expect result_in(tab) == (false, "You've won 1 of 1 ride.")
}

test "a ticket that you left is practice when you finish it, and the next one isn't" {
  set_time_limit(120s)
  tab = open_ride(11, moves: up_to_ring_29())
  tab.click("Quick")
  climb_on(tab, 11)
  finish_with_real_rivals(tab)
  expect result_in(tab) == (true, "You've won 0 of 1 ride.")
  tab.reload()
  expect result_in(tab) == (true, "You've won 0 of 1 ride.")
  expect result_in(open_tab("/")) == (true, "You've won 0 of 1 ride.")

  next = open_ride(5, moves: scripted_passes(18, :take_one))
  expect result_in(next) == (false, "You've won 0 of 2 rides.")
  expect result_in(tab) == (false, "You've won 0 of 2 rides.")
}

test "an older save keeps its record, and is practice only if it had yet to be finished" {
  is_finished = each(true, false)
  earlier = `[{"ticket":900,"is_win":true},{"ticket":11,"is_win":false}]`
  put_record(open_blank_tab(), earlier)
  tab = open_ride(
    11,
    moves: if is_finished { scripted_passes(29, :take_one) } else { up_to_ring_29() },
  )
  if not is_finished { tab.click("Take one") }
  expect result_in(tab) == (not is_finished, "You've won 1 of 2 rides.")
  tab.reload()
  expect result_in(tab) == (not is_finished, "You've won 1 of 2 rides.")
  expect counted(tab) == [(900, true), (11, false)]
}

test "a record that can't be read starts again from nothing" {
  put_record(open_blank_tab(), "nonsense")
  tab = open_ride(11)
  finish_scripted(tab)
  expect result_in(tab) == (false, "You've won 1 of 1 ride.")
}

test "a ride that ends in three tabs counts once, and none calls it practice" {
  tabs = [open_ride(5, moves: scripted_passes(18, :take_one)), open_tab("/"), open_tab("/")]
  for tab in tabs { expect result_in(tab) == (false, "You've won 0 of 1 ride.") }
  tabs[0].reload()
  expect result_in(tabs[0]) == (false, "You've won 0 of 1 ride.")
}

test "a finish isn't practice just because another tab made it a moment sooner" {
  tab = open_ride(11, moves: up_to_ring_29())
  put_record(tab, `[{"ticket":11,"is_win":true}]`, is_heard: false)
  tab.click("Take one")
  expect result_in(tab) == (false, "You've won 1 of 1 ride.")
}

test "a tab that was hidden while its ride was left elsewhere catches up" {
  tab = open_ride(11, moves: up_to_ring_29())
  tab.hide()
  other = open_tab("/")
  climb_on(other, 3)
  other.click("Peek")
  tab.show()
  climb_on(tab, 5)
  expect counted(tab) == [(11, false), (3, false)]
}

type Errand = peek | climb_on_3 | climb_on_5 | climb_on_11 | win_11 | lose_5 | reload | change_tab

test "the record and the booth agree with a plain list" {
  set_time_limit(120s)
  var rng = random.new(each(0..4))
  var tab = open_ride(3), other = open_tab("/")
  other.set_frame_rate(5)
  var ticket = 3, has_moved = false, is_over = false
  var first_results = Map<Int, Bool>()
  for _ in 0..14 {
    errand = Errand.all[rng.below(Errand.all.size)]
    match errand {
      :peek if is_over => continue
      :peek => {
        tab.press("p")
        has_moved = true
      }
      :climb_on_3 | :climb_on_5 | :climb_on_11 => {
        if has_moved and not is_over { _ = first_results.get_or_insert(ticket, false) }
        ticket = match errand {
          :climb_on_3 => 3
          :climb_on_5 => 5
          else => 11
        }

        (has_moved, is_over) = (false, false)
        climb_on(tab, ticket)
      }
      // These put a ride that's one move from its end in the place of the saved one.
      :win_11 | :lose_5 => {
        is_win = errand == :win_11
        (ticket, has_moved, is_over) = (if is_win { 11 } else { 5 }, true, true)
        tab.close()
        tab = open_ride(
          ticket,
          moves: if is_win { up_to_ring_29() } else { scripted_passes(18, :take_one) },
        )
        if is_win { tab.click("Take one") }
        expect result_in(tab).0 == first_results.has(ticket)
        expect result_in(other).0 == first_results.has(ticket)
        _ = first_results.get_or_insert(ticket, is_win)
      }
      :reload => tab.reload()
      :change_tab => (tab, other) = (other, tab)
    }

    expect counted(tab) == first_results.map((number, is_win) => (number, is_win))
    loses_ride = has_moved and not is_over and not first_results.has(ticket)
    expect losses_warned_of(tab) == (loses_ride, false)
  }
}

test "an evening has its own line in the record, where a shared win is a win" {
  set_time_limit(120s)
  tab = open_evening(11)
  finish_scripted_evening(tab)
  expect tab.texts(css(".record")) == ["You've won 1 of 3 rides.", "You've won 0 of 1 evening."]
  begin_evening(tab, 22)
  finish_scripted_evening(tab)
  for _ in 0..2 {
    expect tab.texts(css(".record")) == ["You've won 1 of 6 rides.", "You've won 1 of 2 evenings."]
    expect not calls_evening_practice(tab) and losses_warned_of(tab) == (false, false)
    tab.reload()
  }
}

test "an evening on a ticket that has counted is practice, and costs nothing to leave" {
  set_time_limit(120s)
  tab = open_evening(99_999)
  finish_scripted_evening(tab)
  before = (counted(tab), evenings_counted(tab))
  expect before.0.map(outcome => outcome.0) == [99_999, 1, 2] and before.1 == [(99_999, false)]
  expect [99_996, 99_997, 2, 3].map(ticket => booth_says_practice(tab, ticket))
    == [false, true, true, false]
  begin_evening(tab, 2)
  expect tab.has_text(css(".which-ride"), "Practice evening")
  tab.click("Stay put")
  expect losses_warned_of(tab) == (false, false)
  climb_on(tab, 5)
  expect (counted(tab), evenings_counted(tab)) == before
}

test "leaving between rides loses the evening, and leaving a ride loses both" {
  tab = open_evening(11)
  expect losses_warned_of(tab) == (false, false)
  finish_scripted(tab)
  presses = each(0..3)
  for button in ["Next ride", "Stay put"][..presses] { tab.click(button) }
  has_moved = presses == 2
  expect losses_warned_of(tab) == (has_moved, true)
  climb_on(tab, 3)
  expect counted(tab) == if has_moved { [(11, true), (12, false)][..] } else { [(11, true)] }
  expect evenings_counted(tab) == [(11, false)] and booth_says_practice(tab, 12) == has_moved
}

test "the same evening afresh is free before your first move, and then a loss and practice" {
  tab = open_evening(11)
  begin_evening(tab, 11)
  expect not tab.has_text(css(".which-ride"), "Practice") and evenings_counted(tab).is_empty()
  tab.click("Peek")
  expect losses_warned_of(tab) == (true, true) and booth_says_practice(tab, 11)
  begin_evening(tab, 11)
  finish_scripted_evening(tab)
  expect calls_evening_practice(tab) and evenings_counted(tab) == [(11, false)]
}

test "the ride that you leave can make an evening practice, though its other rides count" {
  set_time_limit(120s)
  tab = open_ride(12)
  tab.click("Peek")
  choose_evening(tab, 11)
  expect tab.is_visible("Ticket 12 will count as a loss in your record.")
  expect tab.has_text(role(:dialog), "will be practice")
  tab.click("Climb on")
  for ride in 1..=3 {
    finish_scripted(tab)
    for _ in 0..2 {
      expect result_in(tab).0 == (ride == 2) and calls_evening_practice(tab) == (ride == 3)
      tab.reload()
    }

    expect losses_warned_of(tab) == (false, false)
    if ride < 3 { tab.click("Next ride") }
  }

  expect tab.texts(css(".record")) == ["You've won 1 of 3 rides."]
}

test "a damaged evening costs nothing, and can't count on a ticket that it had finished" {
  tab = open_evening(11)
  finish_scripted(tab)
  tab.click("Next ride")
  tab.click("Peek")
  damage = each(`"take_two"`, `"dance"`)
  put_save(tab, saved_ride(tab).replace(`"peek"`, damage))
  tab.reload()
  expect losses_warned_of(tab) == (false, false)
  if damage == `"take_two"` {
    tab.click("Stay put")
    expect tab.has_text(css(".which-ride"), "Practice") and losses_warned_of(tab) == (false, false)
  }

  climb_on(tab, 3)
  expect counted(tab) == [(11, true)] and evenings_counted(tab).is_empty()
}

test "an old save that's put back can't count an evening on a ticket that has counted since" {
  tab = open_evening(22)
  unspoiled = saved_ride(tab)
  climb_on(tab, each(22, 23, 24))
  tab.click("Peek")
  climb_on(tab, 3)
  put_save(tab, unspoiled)
  finish_scripted_evening(tab)
  expect calls_evening_practice(tab) and evenings_counted(tab).is_empty()
}

test "an evening that's saved as practice stays so, though its ride still counts" {
  tab = open_tab("/?evening=11")
  tab.click("Peek")
  expect saved_ride(tab)
    == `{"ticket":11,"moves":["peek"],"is_practice":false,"evening":{"first_ticket":11,"earlier":[],"is_practice":false}}`
  put_save(tab, saved_ride(tab).replace("false}}", "true}}"))
  tab.reload()
  expect tab.texts(css(".which-ride")) == ["Practice evening Ride 1 of 3"]
  expect losses_warned_of(tab) == (true, false)
  climb_on(tab, 3)
  expect counted(tab) == [(11, false)] and evenings_counted(tab).is_empty()
}

test "an evening that ends in three tabs counts once, and none calls it practice" {
  first = open_evening(22)
  for _ in 0..2 {
    finish_scripted(first)
    first.click("Next ride")
  }

  moves = scripted_ride(24)
  set_moves(first, moves[..moves.size - 1])
  first.close()
  for tab in [open_tab("/"), open_tab("/"), open_tab("/")] {
    expect result_in(tab) == (false, "You've won 0 of 3 rides.You've won 1 of 1 evening.")
    expect not calls_evening_practice(tab)
  }
}

test "an evening that's left in two tabs is one loss" {
  tabs = [open_evening(11), open_tab("/")]
  tabs[0].click("Peek")
  for tab in tabs { tab.click("New ride") }
  for tab in tabs { tab.click("Climb on") }
  expect counted(tabs[0]) == [(11, false)] and evenings_counted(tabs[0]) == [(11, false)]
}

type Outing = move | finish | next_ride | single | evening | reload | change_tab

test "evenings, the record and the booth agree with a plain list" {
  set_time_limit(120s)
  seed = each(0..9)
  by_link = seed >= 6
  var rng = random.new(seed)
  var tab = open_ride(3), other = open_tab("/")
  other.set_frame_rate(5)

  // `evening` is its first ticket. These tickets are close enough for evenings to overlap.
  var ticket = 3, has_moved = false, is_over = false, evening: Int? = none, is_practice = false
  var tickets = List<Int>(), first_tickets = List<Int>()
  for _ in 0..20 {
    is_ending = evening == ticket - 2 and is_over
    loses_ride = has_moved and not is_over and not tickets.has(ticket)
    loses_evening =
      evening is not none and (has_moved or evening != ticket) and not is_ending and not is_practice
    expect losses_warned_of(tab) == (loses_ride, loses_evening)

    // It mostly presses on, so that some evenings reach their end.
    onward: Outing = if not is_over {
      :finish
    } else if evening is none or is_ending {
      :evening
    } else {
      :next_ride
    }

    outing = if rng.chance(0.4) { onward } else { Outing.all[rng.below(Outing.all.size)] }
    match outing {
      :move | :finish if is_over => continue
      :move => {
        tab.press("p")
        has_moved = true
      }
      :finish => {
        finish_scripted(tab)
        expect result_in(tab).0 == tickets.has(ticket)
        (has_moved, is_over) = (true, true)
        if not tickets.has(ticket) { tickets.push(ticket) }
        if evening == ticket - 2 {
          expect calls_evening_practice(tab) == is_practice
          if not is_practice { first_tickets.push(ticket - 2) }
        }
      }
      :next_ride if evening is none or is_ending or not is_over => continue
      :next_ride => {
        tab.click("Next ride")
        (ticket, has_moved, is_over) = (ticket + 1, false, false)
      }
      :single | :evening => {
        was_underway = (has_moved and not is_over)
          or (evening is not none and (has_moved or evening != ticket) and not is_ending)
        before = (counted(tab), evenings_counted(tab))
        if loses_ride { tickets.push(ticket) }
        if loses_evening and evening is some(left) { first_tickets.push(left) }
        (ticket, has_moved, is_over) = (11 + rng.below(12), false, false)
        is_practice = tickets.any(earlier => ticket <= earlier <= ticket + 2)
        expect booth_says_practice(tab, ticket) == is_practice
        evening = if outing == :evening { ticket } else { none }
        if by_link {
          tab.visit(if outing == :evening { "/?evening={ticket}" } else { "/?ticket={ticket}" })
          expect tab.is_visible(role(:dialog)) == was_underway
          expect (counted(tab), evenings_counted(tab)) == before
          if was_underway { tab.click("Climb on") }
        } else if outing == :evening {
          begin_evening(tab, ticket)
        } else {
          climb_on(tab, ticket)
        }
      }
      :reload => tab.reload()
      :change_tab => (tab, other) = (other, tab)
    }

    expect counted(tab).map(outcome => outcome.0) == tickets
    expect evenings_counted(tab).map(outcome => outcome.0) == first_tickets
  }
}
