import test_tabs { css }
import ../visits { open_ride, scripted_passes }

with test_tabs

test "the queue and the shelf show what each rider has paid and won" {
  // You peek and buy horse 3 from Mabel. Otto and Mabel take iron, and you and Vesper take brass.
  tab = open_ride(3, moves: [
    :peek, :swap(:behind), :stay, :stay, :stay, :take_one, :take_one, :take_one, :take_one,
  ])

  // Each row has a horse, iron and points.
  expect tab.texts(css(".queue .rider-you b")) == ["3", "0", "2"]
  expect tab.texts(css(".queue .rider-mabel b")) == ["2", "7", "0"]
  expect tab.texts(css(".queue .rider-otto b")) == ["1", "5", "0"]
  expect tab.texts(css(".queue .rider-vesper b")) == ["4", "4", "3"]
  expect tab.attribute(css(".queue .rider-you .toy"), "aria-label") == "Pinwheel"
  expect tab.texts(css(".shelf small")) == ["You", "Vesper", "3 pts", "4 pts", "5 pts"]
  expect tab.attribute(css(".shelf .next .toy"), "aria-label") == "Tin drum"
  expect tab.texts(css(".lap-sign p")) == ["Lap 2 of 12 Trades"]
  expect tab.attribute(css(".order"), "aria-label") == "In this order: Mabel, Otto, Vesper, You"
}

test "the queue is in the order of the horses, and marks whose turn it is" {
  tab = open_ride(3, moves: scripted_passes(5, :take_one))
  for horse, rider in ["otto", "you", "mabel", "vesper"] {
    expect tab.attribute(css(".queue > .rider-{rider}"), "style") == "top: {25 * horse}%;"
  }

  expect tab.texts(css(".queue .active strong")) == ["You"]
  expect tab.count(css(".order .done")) == 1 and tab.count(css(".done .rider-otto")) == 1
  laps = List<Text>.filled(5, "lap 2") + List<Text>.filled(8, "lap 1")
  expect tab.texts(css(".journal li small")) == laps
}
