import test_tabs { BrowserTab, css, open_tab, role, wait }
import ../rules/board { Move }
import ../visits {
  finish_scripted, finish_with_real_rivals, journal, open_evening, open_ride, scripted_passes,
}

with test_tabs

// After your first trade, everyone takes one ring at a time until the last brass, which is ring 21.
fn review_after(trade: List<Move>) -> BrowserTab {
  open_ride(3, moves: trade + scripted_passes(21, :take_one)[1..])
}

fn bar(tab: BrowserTab, rider: Str, place: Int) -> Text? {
  tab.attribute(css(".mind.rider-{rider} g:nth-of-type({place}) .bar"), "height")
}

fn caption_at(tab: BrowserTab, step: Int) -> Text {
  tab.type("Move", "{step}")
  tab.texts(css(".review .caption")).join("")
}

test "the review shows the true chute, and what your swap gave away" {
  tab = review_after([:peek, :swap(:behind)])
  expect tab.texts(css(".truth .brass text")) == ["3", "4", "7", "15", "21"]
  expect bar(tab, "you", 3) == "100" and bar(tab, "vesper", 3) == "55"
  expect bar(tab, "otto", 3) == "75" and bar(tab, "mabel", 3) == "41"
  expect tab.count(css(".seen")) == 6 and tab.count(css(".rider-you .seen")) == 6
  tab.click("Earlier move")
  expect bar(tab, "you", 3) == "100" and bar(tab, "vesper", 3) == "17"
}

test "the keyboard can read a guess off its bar" {
  tab = review_after([:peek, :swap(:behind)])

  // The focus starts on the verdict. Then come "Ride again", your row, Mabel's and Otto's.
  for key in ["tab", "tab", "tab", "tab", "right", "right"] { tab.press(key) }
  wait(1s)
  expect tab.texts(role(:tooltip)) == ["Ring 3: 75%"]
}

test "the review says what lay behind a swap" {
  (trade, motive) = each(
    ([Move.peek, Move.swap(:behind)][..], "You had seen that ring 3 was brass."),
    ([Move.peek, Move.swap(:ahead)][..], "Yet the peek had shown that ring 1 was iron!"),
    ([Move.swap(:behind)][..], "That was a guess, with ring 3 unseen."),
  )
  expect review_after(trade).has_text(css(".review .caption"), motive)
}

test "a rival's swap for a ring that had to be brass isn't called a guess" {
  set_time_limit(120s)
  tab = open_tab("/?ticket=38")
  tab.set_frame_rate(2)
  finish_with_real_rivals(tab)
  end = journal(tab).size
  expect caption_at(tab, end - 4)
    == "Lap 9: Mabel swapped with you, for horse 1. The count had shown that ring 29 was brass."
  for (step, rider) in [(end - 3, "Otto"), (end - 2, "Vesper")] {
    words = caption_at(tab, step)
    expect words.starts_with("Lap 9: {rider} swapped")
    expect words.ends_with(". The count had shown that ring 30 was brass.")
  }
}

test "your swap for a ring that had to be iron isn't called a guess or a bluff" {
  (swap, words) = each(
    (Move.swap(:behind), "Mabel, for horse 3. The count had shown that ring 23 was iron."),
    (Move.swap(:ahead), "Otto, for horse 1. You had seen that ring 21 was brass."),
  )

  // You trade first on lap 5, and last on lap 6.
  opening = scripted_passes(16, :take_one)
    + [:peek]
    + scripted_passes(4, :take_one)
    + [:stay, :stay, :stay, swap]
  tab = open_evening(3)
  finish_scripted(tab, opening: opening)
  expect caption_at(tab, opening.size) == "Lap 6: You swapped with {words}"
  expect tab.has_text(css(".scorecard"), "Nobody bluffed in this ride.")
}

test "a swap for a ring that was in doubt is still a guess" {
  tab = open_ride(11)
  finish_scripted(tab, opening: [:swap(:behind)])
  expect caption_at(tab, 1)
    == "Lap 1: You swapped with Mabel, for horse 2. That was a guess, with ring 2 unseen."
}

test "the slider runs from before the first move to the last brass" {
  tab = review_after([:stay])
  tab.type("Move", "0")
  expect tab.is_visible("Before the first move.") and tab.is_disabled("Earlier move")
  tab.type("Move", "45")
  expect tab.is_visible("Lap 6: Otto took a brass ring!") and tab.is_disabled("Later move")
  expect tab.count(css(".truth .gone")) == 21
  expect tab.attribute(css(".mind.rider-you g:nth-of-type(1)"), "transform") == "translate(211 0)"
}
