import test_tabs { BrowserTab, css, wait }
import ../visits {
  finish_scripted, finish_scripted_evening, finish_with_real_rivals, is_inside, journal,
  open_evening, open_ride, put_evenings, put_record, scripted_passes, set_moves,
}

with test_tabs

// Each step's words and its height, from the left.
fn steps(tab: BrowserTab) -> List<(Text, Int)> {
  tab.texts(css(".step strong")).map(name => {
    step = css(".step", showing: name)
    style = tab.attribute(step, "style") else panic("a step has a height")
    (
      tab.texts(step)[0],
      style.bytes.filter(byte => byte.is_digit()).parse_digits(10) else panic("it's in ems"),
    )
  })
}

test "the podium ranks the riders by their prizes" {
  // Rings 2 and 10 go to Vesper, 19 to Otto, 8 to Mabel and 1 to you.
  tab = open_ride(5, moves: scripted_passes(19, :take_one))
  expect tab.texts(css(".podium h2")) == ["Vesper wins the ride"]
  expect tab.texts(css(".step strong")) == ["Vesper", "Otto", "Mabel", "You"]
  expect tab.texts(css(".step span")) == ["7 points", "5 points", "3 points", "2 points"]
  expect tab.texts(css(".step small")) == ["7 iron", "8 iron", "7 iron", "8 iron"]
  tab.click("Ride again")
  expect journal(tab).is_empty() and tab.is_visible("30 rings left, 5 brass")
}

test "the music stops on a ride where nobody reaches" {
  tab = open_ride(5, moves: scripted_passes(48, :let_go))
  expect tab.is_visible("Nobody won a thing")
  expect tab.is_visible("The music stopped with 5 brass still in the chute.")
}

test "riders who are level in a ride stand equally high, and the next stands two levels lower" {
  tab = open_ride(11)
  finish_scripted(tab)
  expect steps(tab) == [
    ("You 9 points 10 iron", 8),
    ("Mabel 3 points 10 iron", 7),
    ("Vesper 3 points 10 iron", 7),
    ("Otto 2 points 10 iron", 5),
  ]
}

test "the last result gives the stage to the evening, and the earlier ones don't" {
  set_time_limit(120s)
  tab = open_evening(11)
  for (headline, points) in [
    ("You win the ride!", "9 points"), ("Otto wins the ride", "13 points"),
  ] {
    finish_scripted(tab)
    expect tab.texts(css(".podium h2")) == [headline] and tab.texts(css(".step span"))[0] == points
    expect tab.count(css(".podium .toy")) == 5 and tab.count(css(".last-ride")) == 0
    tab.click("Next ride")
  }

  finish_scripted(tab)
  for _ in 0..2 {
    expect tab.texts(css(".podium h2")) == ["Otto wins the evening"]
    expect tab.texts(css(".last-ride")) == ["Mabel wins the ride"]
    expect steps(tab) == [
      ("Otto 15 points 16 iron", 8),
      ("Mabel 15 points 15 iron", 7),
      ("You 11 points 17 iron", 6),
      ("Vesper 10 points 14 iron", 5),
    ]
    expect tab.count(css(".podium .toy")) == 0
    tab.reload()
  }
}

test "riders who share the evening stand equally high" {
  set_time_limit(120s)
  tab = open_evening(22)
  finish_scripted_evening(tab)
  expect tab.texts(css(".podium h2")) == ["You and Vesper share the evening"]
  expect tab.texts(css(".last-ride")) == ["Vesper wins the ride"]
  expect steps(tab) == [
    ("You 14 points 16 iron", 8),
    ("Vesper 14 points 16 iron", 8),
    ("Otto 12 points 15 iron", 6),
    ("Mabel 11 points 16 iron", 5),
  ]
}

test "an evening where nobody reaches has no winner, and four level steps" {
  tab = open_evening(11)
  for ride in 1..=3 {
    set_moves(tab, scripted_passes(48, :let_go))
    if ride < 3 { tab.click("Next ride") }
  }

  expect tab.texts(css(".podium > :is(h2, p)")) == [
    "Nobody won a thing",
    "Nobody won a thing in this ride",
    "The music stopped with 5 brass still in the chute.",
  ]
  expect steps(tab) == [
    ("You 0 points 7 iron", 8),
    ("Mabel 0 points 7 iron", 8),
    ("Otto 0 points 7 iron", 8),
    ("Vesper 0 points 7 iron", 8),
  ]
  expect tab.texts(css(".podium button")) == ["Another evening"]
}

test "the fullest last result fits the stage" {
  set_time_limit(120s)

  // Nobody reaches in the third ride, which is practice, and the record has both of its lines.
  tab = open_evening(22)
  for _ in 0..2 {
    finish_scripted(tab)
    tab.click("Next ride")
  }

  put_evenings(tab, `[{"ticket":900,"is_win":true}]`)
  put_record(tab, `[{"ticket":24,"is_win":false}]`)
  set_moves(tab, scripted_passes(47, :let_go))
  finish_with_real_rivals(tab)
  set_moves(tab, scripted_passes(48, :let_go))
  expect tab.texts(css(".podium > p")) == [
    "Nobody won a thing in this ride",
    "The music stopped with 5 brass still in the chute.",
    "This ride was practice: its ticket had already counted.",
  ]
  for (width, height) in [(320, 600), (390, 800), (700, 400), (1280, 800)] {
    tab.resize(width, height)
    wait(1s)
    stage = tab.bounding_box(css(".stage"))
    expect tab.bounding_boxes(css(".podium > *")).all(box => is_inside(box, stage))
  }
}
