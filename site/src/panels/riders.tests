import test_tabs { css }
import ../visits { open_ride }

with test_tabs

test "the queue and the shelf show what each rider has paid and won" {
  // You peek and buy horse 3 from Mabel. Otto and Mabel take iron, and you and Vesper take brass.
  tab = open_ride(3, moves: [
    :peek, :swap(:behind), :stay, :stay, :stay, :take_one, :take_one, :take_one, :take_one,
  ])

  // Each row has a horse, iron and points.
  expect tab.texts(css(".queue .rider-you b")) == ["3", "0", "2"]
  expect tab.texts(css(".queue .rider-mabel b")) == ["2", "7", "0"]
  expect tab.texts(css(".queue .rider-otto b")) == ["1", "5", "0"]
  expect tab.texts(css(".queue .rider-vesper b")) == ["4", "4", "3"]
  expect tab.attribute(css(".queue .rider-you .toy"), "aria-label") == "Pinwheel"
  expect tab.texts(css(".shelf small")) == ["You", "Vesper", "3 pts", "4 pts", "5 pts"]
  expect tab.attribute(css(".shelf .next .toy"), "aria-label") == "Tin drum"
  expect tab.texts(css(".lap-sign p")) == ["Lap 2 of 12 Trades"]
  expect tab.attribute(css(".order"), "aria-label") == "In this order: Mabel, Otto, Vesper, You"
}
