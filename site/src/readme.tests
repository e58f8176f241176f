// README.md's first ride, step by step, against the real rivals. Change the two together.
import test_tabs { css, open_tab }
import ./visits { climb_on, finish_with_real_rivals, journal, take_turn }

with test_tabs

test "the first ride goes as README.md shows" {
  set_time_limit(120s)
  tab = open_tab("/")
  tab.set_frame_rate(2)
  climb_on(tab, 3)
  expect tab.texts(css(".queue .rider-you b")) == ["2", "4", "0"]
  expect tab.texts(css(".ring text")) == List.filled(10, "17%")

  take_turn(tab, "Peek")
  expect tab.texts(css(".ring .metal")) == ["iron", "iron", "brass", "brass", "iron", "iron"]
  expect tab.is_visible("Pay 2 iron for horse 3, in line for ring 3: brass.")

  take_turn(tab, "Swap with Mabel")
  expect journal(tab)[2..] == [
    "Mabel peeked at rings 1–6.",
    "Mabel stayed put.",
    "Otto peeked at rings 1–6.",
    "Otto swapped with Mabel, for horse 2.",
    "Vesper peeked at rings 1–6.",
    "Vesper swapped with you, for horse 3.",
    "Mabel let it go by.",
    "Otto let it go by.",
    "Vesper let it go by.",
  ]
  expect tab.has_text(css(".prompt"), "Ring 1 is in reach.")

  finish_with_real_rivals(tab)
  expect tab.texts(css(".journal li"))[0] == "You took a brass ring! lap 6"
  expect tab.texts(css(".shelf small")) == ["Mabel", "Otto", "Mabel", "Mabel", "You"]
  expect tab.attribute(css(".podium .rider-you .toy"), "aria-label") == "Giant bear"
  expect tab.texts(css(".podium h2")) == ["Mabel wins the ride"]
  expect tab.texts(css(".step strong")) == ["Mabel", "You", "Otto", "Vesper"]
  expect tab.texts(css(".step span")) == ["9 points", "5 points", "3 points", "0 points"]

  expect tab.texts(css(".review .caption"))
    == ["Lap 1: You swapped with Mabel, for horse 3. You had seen that ring 3 was brass."]
  expect tab.attribute(css("#tip-guess-otto-2"), "data-tip") == "Ring 3: 75%"
  tab.click("Earlier move")
  expect tab.attribute(css("#tip-guess-otto-2"), "data-tip") == "Ring 3: 17%"
}
