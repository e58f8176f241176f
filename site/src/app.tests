import test_tabs { BoundingBox, css, role, wait }
import ./visits { is_inside, journal, open_ride, scripted_passes, wait_for_your_turn }

with test_tabs

test "each horse is drawn with its one rider" {
  tab = open_ride(3)
  for horse, name in ["Otto", "You", "Mabel", "Vesper"] {
    expect tab.texts(css(".mount[data-horse='{horse + 1}'] .name")) == [name]
  }
}

test "each trading key makes its move" {
  (key, line) = each(
    ("p", "You peeked at rings 1–6."),
    ("a", "You swapped with Otto, for horse 1."),
    ("s", "You stayed put."),
    ("d", "You swapped with Mabel, for horse 3."),
  )
  tab = open_ride(3)
  tab.press(key)
  expect journal(tab) == [line]
}

test "a key does nothing in the wrong half of a lap, or on a rival's turn" {
  tab = open_ride(3)
  for key in ["1", "2", "0", "s", "s", "p"] { tab.press(key) }
  expect journal(tab) == ["You stayed put."]
  wait_for_your_turn(tab)
  tab.press("0")
  expect journal(tab).last() == "You let it go by."
}

test "keys make no moves behind the rules" {
  tab = open_ride(3)
  tab.click("How to ride")
  expect tab.has_text(role(:dialog), "A peek costs 2 iron and shows the next 6 rings.")
  expect tab.has_text(role(:dialog), "starts the next ride with 4 iron, plus half")
  expect tab.has_text(role(:dialog), "Copy link gives you a link to the ride or evening")
  tab.press("p")
  tab.click("Back to the ride")
  expect journal(tab).is_empty() and not tab.is_visible(role(:dialog))
}

test "Tab and the right arrow reach everything that has a tooltip" {
  set_time_limit(120s)
  tab = open_ride(3, moves: scripted_passes(each(0, 5, 21), :take_one))
  with_tip = css("[data-tip]:focus")
  var reached = 0
  tab.focus("New ride")
  for _ in 0..20 {
    tab.press("tab")
    if tab.is_focused("Sound") { break }
    var last_tip: Text? = none
    while tab.count(with_tip) == 1 and tab.attribute(with_tip, "data-tip") != last_tip {
      last_tip = tab.attribute(with_tip, "data-tip")
      reached += 1
      tab.press("right")
    }
  }

  expect reached == tab.count(css("[data-tip]")) and reached > 0
}

test "in any window, whatever the keyboard reaches is in sight, with its tooltip" {
  set_time_limit(120s)

  // The layout changes at 704 and 1024 pixels, and the page has to scroll in the short windows.
  (width, height, passes) =
    each((390, 800, 0), (320, 480, 5), (703, 400, 0), (704, 400, 5), (1280, 800, 0), (320, 480, 21))
  tab = open_ride(3, moves: scripted_passes(passes, :take_one))
  tab.resize(width, height)
  window = BoundingBox { x: 0.0, y: 0.0, width: F64(width), height: F64(height) }
  (with_tip, its_row) = (css("[data-tip]:focus"), css(":has(> [data-tip]:focus)"))
  var reached = 0
  tab.focus("New ride")
  while reached < tab.count(css("[data-tip]")) {
    tab.press("tab")
    expect not tab.is_focused("Sound")
    var last_tip: Text? = none
    while tab.count(with_tip) == 1 and tab.attribute(with_tip, "data-tip") != last_tip {
      last_tip = tab.attribute(with_tip, "data-tip")
      reached += 1
      box = tab.bounding_box(with_tip)
      expect is_inside(box, tab.bounding_box(its_row)) and is_inside(box, window)
      wait(400ms)
      expect tab.texts(role(:tooltip)).first() == last_tip
      expect is_inside(tab.bounding_box(role(:tooltip)), window)
      tab.press("right")
    }
  }
}

test "the ride and its review fit a small phone" {
  tab = open_ride(3, moves: scripted_passes(each(0, 21), :take_one))
  tab.resize(340, 700)
  wait(1s)
  expect not tab.overflows_horizontally(css("html"))
}

test "random clicks and reloads break nothing" {
  set_time_limit(120s)
  open_ride(3).run_random_steps(60)
}
