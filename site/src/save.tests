// What a reload finds, whatever was saved.
import test_tabs { open_tab, wait }
import ./visits {
  finish_scripted, held_ticket, journal, on_cards, open_evening, open_on_save, open_ride, put_save,
  saved_ride, take_turn, wait_for_your_turn, whereabouts,
}

with test_tabs

type Step = look | peek | stay | wait_for_rivals | take_one | erase_elsewhere | new_ride

test "your first ticket is still yours after a reload" {
  tab = open_tab("/")
  ticket = held_ticket(tab)
  tab.reload()
  expect held_ticket(tab) == ticket
}

test "however you came by your ride, a reload and a second tab both have it" {
  set_time_limit(120s)
  found: Str? = each(none, some(`{}`), some(`{"ticket":3,"moves":["take_two"]}`))
  tab = if found is some(text) { open_on_save(text) } else { open_tab("/") }
  tab.set_frame_rate(2)
  for step in Step.all {
    match step {
      :look => wait(1s)
      :peek => tab.click("Peek")
      :stay => tab.click("Stay put")
      :wait_for_rivals => wait_for_your_turn(tab)
      :take_one => tab.click("Take one")
      :erase_elsewhere => put_save(tab, `{}`)
      :new_ride => {
        tab.click("New ride")
        tab.click("Climb on")
      }
    }

    shown = (held_ticket(tab), journal(tab))
    second = open_tab("/")
    expect (held_ticket(second), journal(second)) == shown
    second.close()
    tab.reload()
    expect (held_ticket(tab), journal(tab)) == shown
  }
}

test "a saved ride that breaks the rules starts again" {
  tab = open_ride(3, moves: [:stay, :take_two])
  expect journal(tab).is_empty()
  take_turn(tab, "Peek")
  tab.reload()
  expect journal(tab) == ["You peeked at rings 1–6."]
}

test "a saved ride that can't be read is left alone until you move" {
  newer = `{"ticket":3,"moves":["dance"]}`
  tab = open_on_save(newer)
  wait(10s)
  expect saved_ride(tab) == newer
  take_turn(tab, "Peek")
  tab.reload()
  expect journal(tab) == ["You peeked at rings 1–6."]
}

test "an evening whose save breaks the rules begins afresh" {
  tab = open_evening(11)
  finish_scripted(tab)
  tab.click("Next ride")
  tab.click("Peek")
  (sound, damaged) = each(
    (`"peek"`, `"take_two"`),
    (`"take_one"]]`, `"let_go"]]`),
    (`"ticket":12`, `"ticket":13`),
    (`"ticket":12,`, ""),
  )
  expect saved_ride(tab).contains(sound)
  put_save(tab, saved_ride(tab).replace(sound, damaged))
  tab.reload()
  expect whereabouts(tab) == "Ride 1 of 3. You hold ticket 11." and journal(tab).is_empty()
  expect on_cards(tab, "iron") == "4, 4, 4, 4"
}
