import test_tabs { css }
import ./visits { open_ride }

with test_tabs

test "each horse is drawn with its one rider" {
  tab = open_ride(3)
  for horse, name in ["Otto", "You", "Mabel", "Vesper"] {
    expect tab.texts(css(".mount[data-horse='{horse + 1}'] .name")) == [name]
  }
}
