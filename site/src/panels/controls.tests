import test_tabs { becomes_true, css, wait }
import ../rules/board { Move }
import ../visits {
  journal, open_ride, scripted_passes, take_turn, up_to_ring_29, wait_for_your_turn,
}

with test_tabs

test "a peek shows which swap leads to brass" {
  tab = open_ride(3)
  expect tab.texts(css(".move strong")) == ["Peek", "Swap with Otto", "Stay put", "Swap with Mabel"]
  expect tab.texts(css(".move small"))[..2] == [
    "Pay 2 iron to see up to ring 6, then choose.",
    "Pay 2 iron for horse 1, in line for ring 1: 17% brass.",
  ]
  take_turn(tab, "Peek")
  expect tab.is_disabled("Peek") and tab.has_text(css(".prompt"), "You have 2 iron.")
  expect tab.texts(css(".move small")) == [
    "You've seen as far as a peek goes.",
    "Pay 2 iron for horse 1, in line for ring 1: iron.",
    "Keep horse 2, in line for ring 2: iron.",
    "Pay 2 iron for horse 3, in line for ring 3: brass.",
  ]
  tab.click("Swap with Mabel")
  expect journal(tab) == ["You peeked at rings 1–6.", "You swapped with Mabel, for horse 3."]
}

test "a pass offers the first ring for sure, or two at a risk" {
  tab = open_ride(3, moves: [:peek, :stay, :stay, :stay, :stay, :take_one])
  expect tab.is_visible("Your pass. You have 2 iron. Ring 2 is in reach.")
  expect tab.texts(css(".move small"))[1..3]
    == ["A sure catch, and it's iron.", "The second is brass. Half the time you get neither."]
  (button, line) =
    each(("Take one", "You took an iron ring."), ("Let it go by", "You let it go by."))
  tab.click(button)
  expect journal(tab).last() == line
}

test "a move that you can't afford says so" {
  tab = open_ride(3, moves: [:peek, :swap(:behind), :stay, :stay, :stay, :take_one, :take_one])
  expect tab.is_disabled("Peek") and tab.is_visible("Costs 2 iron, and you have 0.")
}

test "a double click makes one move, even when the next turn is yours too" {
  stays: List<Move> = [:stay, :stay, :stay]
  tab = open_ride(11, moves: stays + [:stay, :let_go, :let_go, :let_go, :let_go] + stays)
  tab.double_click("Stay put")
  wait_for_your_turn(tab)
  expect journal(tab).size == 12
    and tab.is_visible("Your pass. You have 4 iron. Ring 1 is in reach.")
}

test "an unhurried double click on Stay put doesn't go on to take two" {
  stays: List<Move> = [:stay, :stay, :stay]
  tab = open_ride(11, moves: stays + [:stay, :let_go, :let_go, :let_go, :let_go] + stays)
  tab.set_reduced_motion(true)
  tab.click("Quick")
  tab.click("Stay put")
  wait(300ms)
  tab.pointer_down()
  tab.pointer_up()
  expect journal(tab)[11..] == ["You stayed put."]
}

test "after any move, the buttons rest for as long as a double click can take" {
  set_time_limit(120s)

  // The next turn is yours too, whether you trade last for horse 1, or pass last and trade first.
  last_trade = scripted_passes(4, :let_go) + List.filled(3, Move.stay)
  last_pass = [Move.swap(:ahead)][..] + scripted_passes(15, :let_go)[1..]
  (ticket, moves, button) = each(
    (11, last_trade, "Peek"),
    (11, last_trade, "Stay put"),
    (3, last_trade, "Swap with Otto"),
    (11, last_pass, "Take one"),
    (11, last_pass, "Take two"),
    (11, last_pass, "Let it go by"),
  )
  tab = open_ride(ticket, moves: moves)
  tab.set_frame_rate(20)
  tab.set_reduced_motion(each(true, false))
  tab.click("Quick")
  tab.click(button)
  expect not becomes_true(480ms, () => tab.is_visible(css(".controls.ready")))
  wait_for_your_turn(tab)
  expect journal(tab).size == moves.size + 1
}

test "on a later lap, the trades count from the front of the chute" {
  // Four rings have gone, which leaves 4 brass among 26.
  tab = open_ride(11, moves: scripted_passes(4, :take_one) + [:stay, :stay, :stay])
  expect tab.texts(css(".move small")) == [
    "Pay 2 iron to see up to ring 10, then choose.",
    "Pay 2 iron for horse 4, in line for ring 8: 15% brass.",
    "Keep horse 1, in line for ring 5: 15% brass.",
    "Pay 2 iron for horse 2, in line for ring 6: 15% brass.",
  ]
}

test "near the end of the chute, a horse may have no ring in line" {
  tab = open_ride(11, moves: scripted_passes(28, :take_one) + [:stay])
  expect tab.texts(css(".move"))[1]
    == "Swap with Vesper Pay 2 iron for horse 4, with no ring in line."
}

test "the last ring can't be taken as two" {
  tab = open_ride(172, moves: scripted_passes(29, :take_one))
  expect tab.texts(css(".move"))[2] == "Take two Only one ring is left."
  before = journal(tab)
  tab.press("2")
  expect journal(tab) == before and tab.has_text(css(".prompt"), "Ring 30 is in reach.")
}

test "the count alone can settle a ring, so that a peek at it is only a bluff" {
  tab = open_ride(172, moves: scripted_passes(29, :take_one))
  expect tab.texts(css(".move small"))[..2] == [
    "You know ring 30. Costs 2 iron, and only good for a bluff.",
    "A sure catch, and it's brass.",
  ]
}

test "one brass in two rings is still in doubt" {
  tab = open_ride(11, moves: up_to_ring_29())
  expect tab.texts(css(".move small"))[..3] == [
    "Pay 2 iron to see up to ring 30, then choose.",
    "A sure catch, and 50% brass.",
    "The second is 50% brass. Half the time you get neither.",
  ]
}

test "once you've seen the last brass, a peek warns you, but is still sold" {
  before = open_ride(3, moves: scripted_passes(16, :take_one))
  expect before.texts(css(".move small"))[0] == "Pay 2 iron to see up to ring 22, then choose."
  before.click("Peek")
  expect before.texts(css("[data-ring='21'] .ring text")) == ["brass"]
  before.close()

  tab = open_ride(
    3,
    moves: scripted_passes(16, :take_one) + [:peek] + scripted_passes(1, :take_one),
  )
  expect tab.is_visible("Your pass. You have 6 iron. Ring 18 is in reach.")
  expect tab.texts(css(".move small"))[..2] == [
    "You know rings 18–23. Costs 2 iron, and only good for a bluff.",
    "A sure catch, and it's iron.",
  ]
  if each(true, false) { tab.click("Peek") } else { tab.press("p") }
  wait_for_your_turn(tab)
  expect tab.has_text(css(".prompt"), "You have 4 iron.")
  expect journal(tab).last() == "You peeked at rings 18–23."
  expect tab.texts(css(".move small"))[0] == "You've seen as far as a peek goes."
}

test "what a rival has seen names no ring on your buttons, and warns of no peek" {
  // Otto sees that ring 21 is the last brass, and then takes ring 17.
  lap: List<Move> = [:stay, :stay, :peek, :stay, :stay, :take_one]
  tab = open_ride(3, moves: scripted_passes(16, :take_one) + lap)
  expect journal(tab).has("Otto peeked at rings 17–22.")
  outlooks = tab.texts(css(".move small"))
  expect outlooks[0] == "Pay 2 iron to see up to ring 23, then choose."
  expect outlooks[1].contains("% brass") and outlooks[2].contains("% brass")
}

expect ring_words(1e-12) == "1% brass" and ring_words(1.0 - 1e-12) == "99% brass"
