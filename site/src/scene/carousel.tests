import test_tabs { css, wait }
import ../visits { open_ride }

with test_tabs

test "a swap ends with you in your neighbor's saddle" {
  tab = open_ride(3)
  tab.set_reduced_motion(each(false, true))
  saddle = tab.attribute(css(".named.rider-mabel"), "transform")
  tab.click("Swap with Mabel")
  wait(1400ms)
  expect tab.attribute(css(".named.rider-you"), "transform") == saddle
  expect tab.texts(css(".mount[data-horse='2'] .name")) == ["Mabel"]
  expect tab.texts(css(".bubble")) == ["Trade you!"]
}

test "the rider who passes is at the arm, and holds up the ring that they took" {
  tab = open_ride(3, moves: [:stay, :stay, :stay, :stay, :take_one])
  at_arm = "translate(607.6 384.0) scale(1.045) translate(0 -74.0)"
  expect tab.attribute(css(".named.rider-you"), "transform") == at_arm
  tab.click("Take one")
  expect tab.count(css(".caught.iron")) == 1 and tab.count(css(".caught.brass")) == 0
  wait(3s)
  expect tab.attribute(css(".named.rider-mabel"), "transform") == at_arm
}
