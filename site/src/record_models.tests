// Random errands in two tabs, against plain lists that share no code with the record.
import random
import test_tabs { open_tab, role }
import ./visits {
  begin_evening, booth_says_practice, calls_evening_practice, climb_on, counted, evenings_counted,
  finish_scripted, losses_warned_of, open_ride, result_in, scripted_passes, up_to_ring_29,
}

with test_tabs

type Errand = peek | climb_on_3 | climb_on_5 | climb_on_11 | win_11 | lose_5 | reload | change_tab
type Outing = move | finish | next_ride | single | evening | reload | change_tab

test "the record and the booth agree with a plain list" {
  set_time_limit(120s)
  var rng = random.new(each(0..4))
  var tab = open_ride(3), other = open_tab("/")
  other.set_frame_rate(5)
  var ticket = 3, has_moved = false, is_over = false
  var first_results = Map<Int, Bool>()
  for _ in 0..14 {
    errand = Errand.all[rng.below(Errand.all.size)]
    match errand {
      :peek if is_over => continue
      :peek => {
        tab.press("p")
        has_moved = true
      }
      :climb_on_3 | :climb_on_5 | :climb_on_11 => {
        if has_moved and not is_over { _ = first_results.get_or_insert(ticket, false) }
        ticket = match errand {
          :climb_on_3 => 3
          :climb_on_5 => 5
          else => 11
        }

        (has_moved, is_over) = (false, false)
        climb_on(tab, ticket)
      }
      // These put a ride that's one move from its end in the place of the saved one.
      :win_11 | :lose_5 => {
        is_win = errand == :win_11
        (ticket, has_moved, is_over) = (if is_win { 11 } else { 5 }, true, true)
        tab.close()
        tab = open_ride(
          ticket,
          moves: if is_win { up_to_ring_29() } else { scripted_passes(18, :take_one) },
        )
        if is_win { tab.click("Take one") }
        expect result_in(tab).0 == first_results.has(ticket)
        expect result_in(other).0 == first_results.has(ticket)
        _ = first_results.get_or_insert(ticket, is_win)
      }
      :reload => tab.reload()
      :change_tab => (tab, other) = (other, tab)
    }

    expect counted(tab) == first_results.map((number, is_win) => (number, is_win))
    loses_ride = has_moved and not is_over and not first_results.has(ticket)
    expect losses_warned_of(tab) == (loses_ride, false)
  }
}

test "evenings, the record and the booth agree with a plain list" {
  set_time_limit(120s)
  seed = each(0..9)
  by_link = seed >= 6
  var rng = random.new(seed)
  var tab = open_ride(3), other = open_tab("/")
  other.set_frame_rate(5)

  // `evening` is its first ticket. These tickets are close enough for evenings to overlap.
  var ticket = 3, has_moved = false, is_over = false, evening: Int? = none, is_practice = false
  var tickets = List<Int>(), first_tickets = List<Int>()
  for _ in 0..20 {
    is_ending = evening == ticket - 2 and is_over
    loses_ride = has_moved and not is_over and not tickets.has(ticket)
    loses_evening =
      evening is not none and (has_moved or evening != ticket) and not is_ending and not is_practice
    expect losses_warned_of(tab) == (loses_ride, loses_evening)

    // It mostly presses on, so that some evenings reach their end.
    onward: Outing = if not is_over {
      :finish
    } else if evening is none or is_ending {
      :evening
    } else {
      :next_ride
    }

    outing = if rng.chance(0.4) { onward } else { Outing.all[rng.below(Outing.all.size)] }
    match outing {
      :move | :finish if is_over => continue
      :move => {
        tab.press("p")
        has_moved = true
      }
      :finish => {
        finish_scripted(tab)
        expect result_in(tab).0 == tickets.has(ticket)
        (has_moved, is_over) = (true, true)
        if not tickets.has(ticket) { tickets.push(ticket) }
        if evening == ticket - 2 {
          expect calls_evening_practice(tab) == is_practice
          if not is_practice { first_tickets.push(ticket - 2) }
        }
      }
      :next_ride if evening is none or is_ending or not is_over => continue
      :next_ride => {
        tab.click("Next ride")
        (ticket, has_moved, is_over) = (ticket + 1, false, false)
      }
      :single | :evening => {
        was_underway = (has_moved and not is_over)
          or (evening is not none and (has_moved or evening != ticket) and not is_ending)
        before = (counted(tab), evenings_counted(tab))
        if loses_ride { tickets.push(ticket) }
        if loses_evening and evening is some(left) { first_tickets.push(left) }
        (ticket, has_moved, is_over) = (11 + rng.below(12), false, false)
        is_practice = tickets.any(earlier => ticket <= earlier <= ticket + 2)
        expect booth_says_practice(tab, ticket) == is_practice
        evening = if outing == :evening { ticket } else { none }
        if by_link {
          tab.visit(if outing == :evening { "/?evening={ticket}" } else { "/?ticket={ticket}" })
          expect tab.is_visible(role(:dialog)) == was_underway
          expect (counted(tab), evenings_counted(tab)) == before
          if was_underway { tab.click("Climb on") }
        } else if outing == :evening {
          begin_evening(tab, ticket)
        } else {
          climb_on(tab, ticket)
        }
      }
      :reload => tab.reload()
      :change_tab => (tab, other) = (other, tab)
    }

    expect counted(tab).map(outcome => outcome.0) == tickets
    expect evenings_counted(tab).map(outcome => outcome.0) == first_tickets
  }
}
