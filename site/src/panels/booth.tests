import random
import test_tabs { BrowserTab, css, open_tab, role, wait }
import ../visits {
  climb_on, counted, evenings_counted, finish_scripted, is_inside, journal, loss_warnings, on_cards,
  open_evening, open_ride, put_evenings, put_record, put_save, whereabouts,
}

with test_tabs

fn warnings_in_sight(tab: BrowserTab) -> Int {
  booth = tab.bounding_box(role(:dialog))
  warnings = tab.bounding_boxes(loss_warnings())
  warnings.count(warning => is_inside(warning, booth))
}

fn losses(tab: BrowserTab) -> Int { counted(tab).size + evenings_counted(tab).size }

type Stake = ride | evening | both

// Puts you where leaving would cost just that, and returns how many losses it is.
fn put_at_stake(tab: BrowserTab, stake: Stake) -> Int {
  put_save(tab, `{}`)
  put_record(tab, "[]")
  put_evenings(tab, "[]")
  tab.visit(if stake == :ride { "/?ticket=11" } else { "/?evening=11" })
  if stake == :evening { finish_scripted(tab) } else { tab.click("Peek") }
  if stake == :both { 2 } else { 1 }
}

// The path and the query of the link that the open booth copies.
fn copy_link(tab: BrowserTab) -> Text {
  tab.click("Copy link")
  expect tab.is_visible("Link copied.")
  link = tab.copied() else panic("a link was copied")
  expect link.starts_with("http")
  "/{link.split('/').list()[3..].join("/")}"
}

test "a new ride stops the old one in mid-leap" {
  tab = open_ride(3)
  tab.click("Swap with Otto")
  tab.click("New ride")
  expect tab.is_visible("You'll leave the ride that you're on.")
  tab.type(css("dialog input"), "11")
  tab.click("Climb on")
  expect tab.count(css(".bubble")) == 0
  wait(10s)
  expect journal(tab).is_empty() and not tab.is_disabled("Peek")
  tab.reload()
  expect tab.texts(css(".queue .horse b")) == ["1", "2", "3", "4"]
  tab.click("New ride")
  expect tab.has_text(role(:dialog), "You hold ticket 11.")
}

test "a bad number is refused, and Cancel keeps your ride" {
  tab = open_ride(3, moves: [:peek])
  tab.click("New ride")
  tab.type(css("dialog input"), each("", "0", "100000", "brass"))
  expect tab.is_disabled("Climb on")
  tab.click("Cancel")
  expect journal(tab) == ["You peeked at rings 1–6."]
}

test "the booth opens with the focus on the ticket's number" {
  tab = open_ride(3)
  tab.click("New ride")
  expect tab.is_focused(css("dialog input"))
}

// test/large_text.py tries this with larger fonts.
test "Enter in the field shows what leaving would cost, and Climb on then leaves" {
  set_time_limit(120s)
  (width, height) = each((667, 331), (844, 390), (320, 568))
  tab = open_tab("/?evening=11")
  tab.resize(width, height)
  tab.click("Peek")
  tab.click("New ride")
  tab.type(css("dialog input"), "5")
  tab.press("enter")
  expect losses(tab) == 0
  expect tab.value(css("dialog input")) == "5" and tab.is_focused("Cancel")
  expect warnings_in_sight(tab) == 2
  tab.click("Climb on")
  expect whereabouts(tab) == "Single ride. You hold ticket 5."
  expect counted(tab) == [(11, false)] and evenings_counted(tab) == [(11, false)]
}

test "Enter on New ride costs nothing, however often it's pressed or long it's held" {
  tab = open_tab("/?evening=11")
  tab.click("Peek")
  tab.focus("New ride")
  for _ in 0..3 { tab.press("enter") }
  tab.key_down("enter")
  for _ in 0..10 { tab.key_repeat("enter") }
  tab.key_up("enter")
  expect losses(tab) == 0
  if tab.is_visible(role(:dialog)) { tab.click("Cancel") }
  expect whereabouts(tab) == "Ride 1 of 3. You hold ticket 11." and journal(tab).size == 1
}

test "Enter in the field climbs on at once when no loss is at stake" {
  tab = open_tab("/?ticket=11")

  // A practice ride is underway, but costs nothing to leave.
  is_practice = each(false, true)
  if is_practice {
    put_record(tab, `[{"ticket":11,"is_win":true}]`)
    tab.click("Peek")
  }

  before = counted(tab)
  tab.click("New ride")
  tab.type(css("dialog input"), "0")
  tab.press("enter")
  expect tab.has_text(role(:dialog), "You hold ticket 11.")
  tab.type(css("dialog input"), "5")
  tab.press("enter")
  expect not tab.is_visible(role(:dialog)) and whereabouts(tab) == "Single ride. You hold ticket 5."
  expect counted(tab) == before and evenings_counted(tab).is_empty()
}

test "whatever the keys and the wheel do, a loss takes Climb on itself, with its warning in sight" {
  set_time_limit(120s)
  (seed, stake, width, height) = each(
    (1, Stake.both, 667, 331),
    (2, Stake.both, 320, 256),
    (3, Stake.ride, 568, 240),
    (4, Stake.evening, 667, 331),
  )
  var rng = random.new(seed)
  keys = ["tab", "tab", "shift+tab", "enter", "shift+enter", "ctrl+enter", "space", "5"]
  tab = open_tab("/")
  tab.set_frame_rate(5)
  tab.resize(width, height)
  for _ in 0..2 {
    at_stake = put_at_stake(tab, stake)
    before = losses(tab)
    while losses(tab) == before {
      if not tab.is_visible(role(:dialog)) { tab.press_in("New ride", "enter") }
      if rng.chance(0.4) { tab.scroll_by(role(:dialog), 0.0, F64(rng.below(600) - 400)) }
      is_on_climb_on = tab.is_focused("Climb on")
      if is_on_climb_on { expect warnings_in_sight(tab) == at_stake }
      key = keys[rng.below(keys.size)]
      tab.press(key)
      if losses(tab) != before {
        expect is_on_climb_on and (key.ends_with("enter") or key == "space")
        expect losses(tab) == before + at_stake
      }
    }
  }
}

test "the link is for the ride that you're on, whatever is typed in the booth" {
  tab = open_ride(11, moves: [:peek])
  tab.click("New ride")
  tab.click(each("Single ride", "Evening"))
  tab.type(css("dialog input"), each("5", ""))
  expect not tab.is_visible("Link copied.")
  expect copy_link(tab) == "/?ticket=11"
  expect tab.has_text(role(:dialog), "You hold ticket 11.") and journal(tab).size == 1
  tab.click("Cancel")
  tab.click("New ride")
  expect not tab.is_visible("Link copied.")
}

test "an evening's link goes by its first ticket, and a friend starts it from the beginning" {
  tab = open_evening(11)
  finish_scripted(tab)
  tab.click("Next ride")
  tab.click("New ride")
  link = copy_link(tab)
  expect link == "/?evening=11"
  friend = open_tab(link, browser: "friend")
  expect whereabouts(friend) == "Ride 1 of 3. You hold ticket 11." and journal(friend).is_empty()
  expect on_cards(friend, "iron") == "4, 4, 4, 4" and on_cards(friend, "total") == "0, 0, 0, 0"
}

// test/folder.py tries a folder, and a browser that won't copy.
test "a link keeps the page's path, and nothing else from its address" {
  tab = open_ride(3)
  tab.visit(each("/index.html", "/index.html?from=mail#top", "/index.html?ticket=3&from=mail"))
  tab.click("New ride")
  expect copy_link(tab) == "/index.html?ticket=3"
}

test "the booth stops saying that a link was copied once you're on another ride" {
  tab = open_ride(11)
  tab.click("New ride")
  expect copy_link(tab) == "/?ticket=11"
  climb_on(open_tab("/"), 5)
  expect not tab.is_visible("Link copied.")
  expect copy_link(tab) == "/?ticket=5"
}
