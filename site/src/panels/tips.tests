import test_tabs { BoundingBox, BrowserTab, css, role, wait }
import ../visits { is_inside, open_ride, scripted_passes }

with test_tabs

// Tabs once round the page, going along each row with the right arrow, and expects to reach
// everything that has a tooltip. `check` is given each one's words, while it has the focus.
fn walk_every_tooltip(tab: BrowserTab, check: fn(Text?)) {
  with_tip = css("[data-tip]:focus")
  var reached = 0
  tab.focus("New ride")
  for _ in 0..20 {
    tab.press("tab")
    if tab.is_focused("Sound") { break }
    var last_tip: Text? = none
    while tab.count(with_tip) == 1 and tab.attribute(with_tip, "data-tip") != last_tip {
      last_tip = tab.attribute(with_tip, "data-tip")
      reached += 1
      check(last_tip)
      tab.press("right")
    }
  }

  expect reached == tab.count(css("[data-tip]")) and reached > 0
}

test "Tab and the right arrow reach everything that has a tooltip" {
  set_time_limit(120s)
  walk_every_tooltip(open_ride(3, moves: scripted_passes(each(0, 5, 21), :take_one)), _ => {})
}

test "in any window, whatever the keyboard reaches is in sight, with its tooltip" {
  set_time_limit(120s)

  // The layout changes at 704 and 1024 pixels, and the page has to scroll in the short windows.
  (width, height, passes) =
    each((390, 800, 0), (320, 480, 5), (703, 400, 0), (704, 400, 5), (1280, 800, 0), (320, 480, 21))
  tab = open_ride(3, moves: scripted_passes(passes, :take_one))
  tab.resize(width, height)
  window = BoundingBox { x: 0.0, y: 0.0, width: F64(width), height: F64(height) }
  walk_every_tooltip(tab, tip => {
    box = tab.bounding_box(css("[data-tip]:focus"))
    its_row = tab.bounding_box(css(":has(> [data-tip]:focus)"))
    expect is_inside(box, its_row) and is_inside(box, window)
    wait(400ms)
    expect tab.texts(role(:tooltip)).first() == tip
    expect is_inside(tab.bounding_box(role(:tooltip)), window)
  })
}
