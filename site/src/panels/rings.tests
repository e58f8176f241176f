import test_tabs { css, wait }
import ../visits { journal, open_ride, scripted_passes, take_turn, wait_for_your_turn }

with test_tabs

test "your peek shows six rings, and the count sets the odds of the rest" {
  tab = open_ride(3)
  expect tab.texts(css(".ring text")) == List.filled(10, "17%")
  take_turn(tab, "Peek")

  // That leaves 3 brass among 24.
  expect tab.texts(css(".ring text"))[..6] == ["iron", "iron", "brass", "brass", "iron", "iron"]
  expect tab.attribute(css("[data-ring='7'] .share"), "stroke-dasharray") == "0.125 1"
  expect tab.count(css(".ring .brass")) == 2
}

test "the rings that the count has settled are named too, but have no dot" {
  tab = open_ride(3, moves: scripted_passes(16, :take_one))
  tab.click("Peek")
  expect tab.texts(css(".watchers span")) == List.filled_by(10, depth => "{17 + depth}")
  for ring in 17..=26 {
    metal = if ring == 21 { "brass" } else { "iron" }
    expect tab.texts(css("[data-ring='{ring}'] .ring text")) == [metal]
    expect tab.count(css("[data-ring='{ring}'] circle.{metal}")) == 1
    expect tab.count(css("[data-ring='{ring}'] .dot.rider-you")) == if ring <= 22 { 1 } else { 0 }
  }

  expect tab.attribute(css("[data-ring='23']"), "data-tip") == "Ring 23: 0% brass."
}

test "a rival's peek shows only how far she looked" {
  tab = open_ride(11, moves: [:stay, :peek, :stay, :stay, :stay])
  expect tab.texts(css(".ring text")) == List.filled(10, "17%")
  expect tab.count(css(".watchers .dot")) == 6 and tab.count(css(".watchers .rider-mabel")) == 6
}

test "a rival's eager swap marks the ring that she's after" {
  tab = open_ride(11, moves: [:stay, :peek, :swap(:behind), :stay, :stay])
  expect tab.count(css(".slot .tell")) == 1
    and tab.is_visible(css("[data-ring='3'] .tell.rider-mabel"))
  expect tab.attribute(css("[data-ring='3']"), "aria-label")
    == "Ring 3: 55% brass. In line: Mabel. Seen by: Mabel. Wanted by: Mabel."
}

test "the line and the count move up as rings are taken" {
  tab = open_ride(3, moves: [:stay, :stay, :stay, :stay, :take_one])
  expect tab.texts(css(".count")) == ["29 rings left, 5 brass"]
  expect tab.texts(css(".watchers span"))[0] == "2" and tab.count(css(".in-line .portrait")) == 3
  expect tab.attribute(css("[data-ring='3']"), "style") == "translate: 100%;"
  for place, rider in ["you", "mabel", "vesper"] {
    expect tab.count(css("[data-ring='{place + 2}'] .portrait.rider-{rider}")) == 1
  }
}

test "nothing of a rival's peek shows while it's acted out, or afterward" {
  // Mabel peeks and sees brass in ring 1, and no ring is taken in these three seconds.
  tab = open_ride(8)
  tab.click("Stay put")
  for _ in 0..15 {
    wait(200ms)
    expect tab.count(css(".ring .unknown")) == 10
  }

  expect journal(tab)[1] == "Mabel peeked at rings 1–6."
}

test "your keys still work once the ring that had the focus has been taken" {
  tab = open_ride(3, moves: scripted_passes(1, :take_one))
  tab.press_in(css("[data-ring='2']"), "1")
  wait_for_your_turn(tab)
  tab.press("s")
  expect journal(tab)[5] == "You took an iron ring." and journal(tab).last() == "You stayed put."
}

test "on a later lap, the marks are on the rings that were seen and wanted" {
  tab = open_ride(11, moves: scripted_passes(4, :take_one) + [:peek, :swap(:behind), :stay, :stay])
  expect tab.count(css(".watchers .dot")) == 6 and tab.count(css("[data-ring='10'] .dot")) == 1
  expect tab.count(css(".slot .tell")) == 1 and tab.count(css("[data-ring='7'] .tell")) == 1
}

test "on a phone, the ring with the focus stays in sight to the end of the chute" {
  tab = open_ride(3)
  tab.resize(390, 800)
  tab.press_in("New ride", "tab")
  for ring in 2..=10 {
    tab.press("right")
    (slot, chute) = (tab.bounding_box(css(".slot:focus")), tab.bounding_box(css(".chute")))
    expect tab.is_focused(css("[data-ring='{ring}']"))
    expect chute.x <= slot.x and slot.x + slot.width <= chute.x + chute.width
  }
}
