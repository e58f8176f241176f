import test_tabs { BrowserTab, css, open_blank_tab, open_tab, role, wait }
import ./visits {
  begin_evening, climb_on, counted, evenings_counted, finish_scripted, held_ticket, is_inside,
  journal, on_cards, open_evening, open_on_save, open_ride, put_save, saved_ride, take_turn,
  whereabouts,
}

with test_tabs

const refusal = "That link has no ticket we can use."

fn riders_by_horse(tab: BrowserTab) -> List<Text> {
  [1, 2, 3, 4].flat_map(horse => tab.texts(css(".mount[data-horse='{horse}'] .name")))
}

type Sequel = nothing | cancel | move | climb_on | other_tab_moves | newer_tab_moves

test "a link opens its ride on a new device, ready for the first move" {
  tab = open_tab("/?ticket=11")
  wait(10s)
  expect not tab.is_visible(role(:dialog)) and not tab.is_visible(refusal)
  expect whereabouts(tab) == "Single ride. You hold ticket 11." and journal(tab).is_empty()
  expect riders_by_horse(tab) == ["You", "Mabel", "Otto", "Vesper"]
  expect on_cards(tab, "iron") == "4, 4, 4, 4"
  take_turn(tab, "Peek")
  expect tab.texts(css(".ring .metal")) == ["iron", "iron", "brass", "iron", "iron", "iron"]
}

test "a link opens its evening, ready for the first move" {
  set_time_limit(120s)
  tab = open_tab("/?evening=99999")
  tab.set_frame_rate(5)
  expect on_cards(tab, "iron") == "4, 4, 4, 4" and on_cards(tab, "total") == "0, 0, 0, 0"
  for ride, ticket in [99_999, 1, 2] {
    expect whereabouts(tab) == "Ride {ride + 1} of 3. You hold ticket {ticket}."
    expect journal(tab).is_empty()
    finish_scripted(tab)
    if ride < 2 { tab.click("Next ride") }
  }

  expect evenings_counted(tab) == [(99_999, false)]
}

test "a link gives the same ride as its number does at the booth" {
  set_time_limit(120s)
  (ticket, is_evening) = each((11, false), (3, false), (8, true))
  by_link =
    open_tab(if is_evening { "/?evening={ticket}" } else { "/?ticket={ticket}" }, browser: "friend")
  by_booth = open_tab("/")
  if is_evening { begin_evening(by_booth, ticket) } else { climb_on(by_booth, ticket) }
  for tab in [by_link, by_booth] {
    tab.set_frame_rate(2)
    for button in ["Peek", "Stay put", "Take two"] { take_turn(tab, button) }
  }

  expect by_link.screen() == by_booth.screen() and saved_ride(by_link) == saved_ride(by_booth)
}

test "a ride from a link counts, whatever else is in the address" {
  tab = open_ride(11)
  finish_scripted(tab)
  expect tab.is_visible("You've won 1 of 1 ride.")
  tab.visit("/?ticket=3&from=mail")
  expect whereabouts(tab) == "Single ride. You hold ticket 3."
  expect riders_by_horse(tab) == ["Otto", "You", "Mabel", "Vesper"]
  finish_scripted(tab)
  expect tab.is_visible("You've won 1 of 2 rides.")
}

test "the rest of an address is ignored" {
  tab = open_tab(each("/?a=%&ticket=3#evening=5", "/?ticket=3&ticket=5", "/?ticket=003&evenings=5"))
  expect whereabouts(tab) == "Single ride. You hold ticket 3." and not tab.is_visible(refusal)
}

test "an address with no link in it changes nothing, and says nothing" {
  tab = open_ride(3, moves: [:peek])
  address = each("/", "/?from=mail", "/?tickets=5#ticket=5")
  tab.visit(address)
  expect not tab.is_visible(refusal) and not tab.is_visible(role(:dialog))
  expect journal(tab).size == 1 and tab.address() == address
}

test "a link that can't be used starts nothing, and says so" {
  query = each(
    "ticket=0",
    "ticket=100000",
    "ticket=abc",
    "evening=",
    "ticket=3&evening=11",
    "ticket=3&evening",
    "ticket",
    "ticket=-3",
    "ticket=%2B3",
    "ticket=3.5",
    "ticket=%zz",
    "evening=18446744073709551627",
  )
  tab = open_tab("/?{query}")
  tab.set_frame_rate(5)
  wait(1m)
  expect tab.is_visible(refusal) and not tab.is_visible(role(:dialog))
  expect tab.count(css(".which-ride")) == 0 and journal(tab).is_empty()
  take_turn(tab, "Peek")

  // Nor does it disturb a ride that's underway.
  before = saved_ride(tab)
  tab.visit("/?{query}")
  expect tab.is_visible(refusal) and not tab.is_visible(role(:dialog))
  expect saved_ride(tab) == before and journal(tab).size == 1 and counted(tab).is_empty()
  tab.reload()
  expect not tab.is_visible(refusal)
}

test "a reload doesn't open the link again" {
  set_time_limit(120s)
  tab = open_tab(each("/?ticket=11", "/?evening=11"))
  tab.set_frame_rate(5)
  expect tab.address() == "/"
  tab.click("Peek")
  tab.reload()
  expect journal(tab).size == 1 and not tab.is_visible(role(:dialog))
  finish_scripted(tab)
  tab.reload()
  expect tab.is_visible("You win the ride!") and counted(tab) == [(11, true)]
}

test "a link asks before it leaves a ride that's underway, even for the same ticket" {
  (query, ticket, place) = each(
    ("ticket=3", "3", "Single ride. You hold ticket 3."),
    ("ticket=11", "11", "Single ride. You hold ticket 11."),
    ("evening=5", "5", "Ride 1 of 3. You hold ticket 5."),
  )
  first = open_ride(11, moves: [:peek])
  before = saved_ride(first)
  tab = open_tab("/?{query}")
  expect tab.is_visible("Ticket 11 will count as a loss in your record.")
  expect tab.value(css("dialog input")) == ticket
  tab.click("Cancel")
  expect saved_ride(tab) == before and counted(tab).is_empty()
  expect journal(tab).size == 1 and journal(first).size == 1

  // The booth has forgotten the link by the next time.
  tab.click("New ride")
  expect not tab.has_text(role(:dialog), "You opened a link")
  tab.visit("/?{query}")
  expect tab.has_text(role(:dialog), "You opened a link")
  tab.click("Climb on")
  expect whereabouts(tab) == place and whereabouts(first) == place and journal(tab).is_empty()
  expect counted(tab) == [(11, false)]
}

test "Escape forgets a waiting link, and the booth lets you choose something else in its place" {
  tab = open_tab("/?ticket=11")
  tab.click("Peek")
  tab.visit("/?evening=5")
  expect tab.attribute("Evening", "aria-pressed") == "true"
  tab.press("escape")
  expect not tab.is_visible(role(:dialog)) and journal(tab) == ["You peeked at rings 1–6."]
  expect counted(tab).is_empty() and evenings_counted(tab).is_empty()
  tab.click("New ride")
  expect tab.attribute("Single ride", "aria-pressed") == "true"
  expect not tab.has_text(role(:dialog), "You opened a link")

  tab.visit("/?evening=5")
  tab.click("Single ride")
  tab.type(css("dialog input"), "12")
  tab.click("Climb on")
  expect whereabouts(tab) == "Single ride. You hold ticket 12."
  expect counted(tab) == [(11, false)] and evenings_counted(tab).is_empty()
}

test "a link asks between an evening's rides too" {
  tab = open_evening(11)
  finish_scripted(tab)
  if each(false, true) { tab.click("Next ride") }
  before = saved_ride(tab)
  tab.visit("/?ticket=3")
  expect tab.is_visible("The evening that you're on will count as a loss in your record.")
  expect saved_ride(tab) == before and evenings_counted(tab).is_empty()
  tab.click("Climb on")
  expect whereabouts(tab) == "Single ride. You hold ticket 3."
  expect counted(tab) == [(11, true)] and evenings_counted(tab) == [(11, false)]
}

test "a link to a ticket that has counted is practice, and the next link asks before leaving it" {
  tab = open_ride(11)
  finish_scripted(tab)
  tab.visit("/?evening=11")
  expect tab.has_text(css(".which-ride"), "Practice evening") and journal(tab).is_empty()
  tab.click("Peek")
  tab.visit("/?ticket=3")
  expect tab.is_visible("You'll leave the ride that you're on.")
  expect not tab.has_text(role(:dialog), "loss")
  tab.click("Climb on")
  expect counted(tab) == [(11, true)] and evenings_counted(tab).is_empty()
}

test "a link leaves a save that can't be read alone until you move" {
  newer = `{"ticket":3,"moves":["dance"]}`
  tab = open_on_save(newer, address: "/?evening=11")
  expect whereabouts(tab) == "Ride 1 of 3. You hold ticket 11." and saved_ride(tab) == newer
  tab.click("Peek")
  tab.reload()
  expect whereabouts(tab) == "Ride 1 of 3. You hold ticket 11." and journal(tab).size == 1
}

test "a link outlasts reloads while the save can't be read, and goes once you move" {
  tab = open_on_save("nonsense", address: "/?evening=11")
  for _ in 0..2 {
    tab.reload()
    expect whereabouts(tab) == "Ride 1 of 3. You hold ticket 11." and saved_ride(tab) == "nonsense"
  }

  tab.click("Peek")
  expect tab.address() == "/"
  tab.reload()
  expect journal(tab).size == 1 and not tab.is_visible(role(:dialog)) and tab.address() == "/"
  expect counted(tab).is_empty() and evenings_counted(tab).is_empty()
}

test "whatever was saved and whatever follows a link, a reload carries on from where you are" {
  set_time_limit(120s)
  (found, is_unreadable) = each(
    (`{}`, false),
    (`{"ticket":3,"moves":["take_two"]}`, false),
    (`{"ticket":3,"moves":["dance"]}`, true),
    ("nonsense", true),
  )
  query = each("ticket=11", "evening=11")
  for sequel in Sequel.all {
    if sequel == :newer_tab_moves and not is_unreadable { continue }
    tab = open_on_save(found, address: "/?{query}", browser: sequel.name)
    match sequel {
      :nothing => {}
      :cancel => _ = held_ticket(tab)
      :move => tab.click("Peek")
      :climb_on => climb_on(tab, 5)
      :other_tab_moves => put_save(tab, `{"ticket":5,"moves":["peek"]}`)
      :newer_tab_moves => put_save(tab, `{"ticket":3,"moves":["sing"]}`)
    }

    // The link stays in the address just while nothing else can bring you back.
    is_unsaved = is_unreadable and sequel is :nothing | :cancel | :newer_tab_moves
    before = (whereabouts(tab), journal(tab), saved_ride(tab))
    tab.reload()
    expect not tab.is_visible(role(:dialog))
    expect (whereabouts(tab), journal(tab), saved_ride(tab)) == before
    expect tab.address() == if is_unsaved { "/?{query}" } else { "/" }
    expect counted(tab).is_empty() and evenings_counted(tab).is_empty()
    tab.close()
  }
}

test "a link that can't be used is refused just once, though the save can't be read" {
  tab = open_on_save("nonsense", address: "/?ticket=0")
  expect tab.is_visible(refusal) and tab.address() == "/"
}

test "a link opens when nothing can be saved" {
  tab = open_blank_tab()
  tab.set_storage_full(true)
  tab.visit("/?ticket=11")
  expect whereabouts(tab) == "Single ride. You hold ticket 11."
}

test "on a small phone, a link's warnings are in sight, and Enter keeps your place" {
  set_time_limit(120s)
  tab = open_evening(11)
  tab.click("Peek")
  tab.resize(320, 600)
  tab.visit("/?evening=11")
  wait(1s)
  for words in [
    "You opened a link to an evening from ticket 11. Cancel keeps your place.",
    "Ticket 11 will count as a loss in your record.",
    "The evening that you're on will count as a loss in your record.",
  ] {
    expect is_inside(
      tab.bounding_box(css("dialog p", text: words)),
      tab.bounding_box(role(:dialog)),
    )
  }

  tab.press("enter")
  expect not tab.is_visible(role(:dialog)) and journal(tab).size == 1 and counted(tab).is_empty()
}
