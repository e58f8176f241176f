import test_tabs { css, open_tab }

with test_tabs

test "each horse is drawn with its one rider" {
  tab = open_tab("/")
  for horse, rider in fresh_ride(1).board.seating.riders {
    expect tab.texts(css(".mount[data-horse='{horse + 1}'] .name")) == [rider.label]
  }
}
