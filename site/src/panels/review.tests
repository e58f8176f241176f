import test_tabs { BrowserTab, css, role, wait }
import ../rules/board { Move }
import ../visits { open_ride, plain_moves }

with test_tabs

// After your first trade, everyone takes one ring at a time until the last brass, which is ring 21.
fn review_after(trade: List<Move>) -> BrowserTab {
  open_ride(3, moves: trade + plain_moves(21, :take_one)[1..])
}

fn bar(tab: BrowserTab, rider: Str, place: Int) -> Text? {
  tab.attribute(css(".mind.rider-{rider} g:nth-of-type({place}) .bar"), "height")
}

test "the review shows the true chute, and what your swap gave away" {
  tab = review_after([:peek, :swap(:behind)])
  expect tab.texts(css(".truth .brass text")) == ["3", "4", "7", "15", "21"]
  expect bar(tab, "you", 3) == "100" and bar(tab, "vesper", 3) == "55"
  expect bar(tab, "otto", 3) == "75" and bar(tab, "mabel", 3) == "41"
  expect tab.count(css(".seen")) == 6 and tab.count(css(".rider-you .seen")) == 6
  tab.click("Earlier move")
  expect bar(tab, "you", 3) == "100" and bar(tab, "vesper", 3) == "17"
}

test "the keyboard can read a guess off its bar" {
  tab = review_after([:peek, :swap(:behind)])

  // The focus starts on the verdict. Then come "Ride again", your row, Mabel's and Otto's.
  for key in ["tab", "tab", "tab", "tab", "right", "right"] { tab.press(key) }
  wait(1s)
  expect tab.texts(role(:tooltip)) == ["Ring 3: 75%"]
}

test "the review says what lay behind a swap" {
  (trade, motive) = each(
    ([Move.peek, Move.swap(:behind)][..], "You had seen that ring 3 was brass."),
    ([Move.peek, Move.swap(:ahead)][..], "Yet the peek had shown that ring 1 was iron!"),
    ([Move.swap(:behind)][..], "That was a guess, with ring 3 unseen."),
  )
  expect review_after(trade).has_text(css(".review .caption"), motive)
}

test "the slider runs from before the first move to the last brass" {
  tab = review_after([:stay])
  tab.type("Move", "0")
  expect tab.is_visible("Before the first move.") and tab.is_disabled("Earlier move")
  tab.type("Move", "45")
  expect tab.is_visible("Lap 6: Otto took a brass ring!") and tab.is_disabled("Later move")
  expect tab.count(css(".truth .gone")) == 21
  expect tab.attribute(css(".mind.rider-you g:nth-of-type(1)"), "transform") == "translate(211 0)"
}
