import test_tabs { wait }
import ./visits { climb_on, open_ride, take_turn }

with test_tabs

test "a quick ride acts out a swap in half the time" {
  wants_quick = each(false, true)
  tab = open_ride(3)
  if wants_quick { tab.click("Quick") }
  tab.click("Swap with Otto")
  wait(1300ms)
  expect tab.is_visible("Trade you!") != wants_quick
}

test "sound is off until you ask, and then stays on" {
  tab = open_ride(3)
  expect tab.attribute("Sound", "aria-pressed") == "false"
  tab.click("Sound")
  take_turn(tab, "Stay put")
  tab.reload()
  expect tab.attribute("Sound", "aria-pressed") == "true"
}

test "Quick outlasts a reload and a new ride, and leaves the sound off" {
  tab = open_ride(3)
  tab.click("Quick")
  tab.reload()
  climb_on(tab, 5)
  expect tab.attribute("Quick", "aria-pressed") == "true"
  expect tab.attribute("Sound", "aria-pressed") == "false"
}
