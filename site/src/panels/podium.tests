import test_tabs { css }
import ../rules/board { Move }
import ../visits { journal, open_ride, plain_moves, play_to_the_end }

with test_tabs

test "the podium ranks the riders by their prizes" {
  // Rings 2 and 10 go to Vesper, 19 to Otto, 8 to Mabel and 1 to you.
  tab = open_ride(5, moves: plain_moves(19, :take_one))
  expect tab.texts(css(".podium h2")) == ["Vesper wins the ride"]
  expect tab.texts(css(".step strong")) == ["Vesper", "Otto", "Mabel", "You"]
  expect tab.texts(css(".step span")) == ["7 points", "5 points", "3 points", "2 points"]
  expect tab.texts(css(".step small")) == ["7 iron", "8 iron", "7 iron", "8 iron"]
  tab.click("Ride again")
  expect journal(tab).is_empty() and tab.is_visible("30 rings left, 5 brass")
}

test "the music stops on a ride where nobody reaches" {
  tab = open_ride(5, moves: plain_moves(48, :let_go))
  expect tab.is_visible("Nobody won a thing")
  expect tab.is_visible("The music stopped with 5 brass still in the chute.")
}

test "a ticket counts once in your record, however often you ride it" {
  set_time_limit(120s)

  // You have ring 21 already, and ring 29 is the last brass.
  tab = open_ride(11, moves: plain_moves(28, :take_one) + List.filled(4, Move.stay))
  play_to_the_end(tab)
  expect tab.is_visible("You win the ride!") and tab.is_visible("You've won 1 of 1 ride.")
  tab.reload()
  tab.click("New ride")
  tab.type(css("dialog input"), "11")
  tab.click("Climb on")
  play_to_the_end(tab)
  expect tab.is_visible("You've won 1 of 1 ride.")
  expect tab.is_visible("This ride was practice: its ticket had already counted.")
}

test "a ride that a rival ends is recorded too" {
  tab = open_ride(5, moves: plain_moves(18, :take_one))
  play_to_the_end(tab)
  expect tab.is_visible("You've won 0 of 1 ride.")
}

test "a shared win counts as a win, beside the other tickets in your record" {
  // Ring 30 is the last brass, and it brings you level with Mabel on both points and iron.
  tab = open_ride(172, moves: plain_moves(29, :take_one))
  tab.store(
    :local,
    "brass-ring-record",
    `[{"ticket":5,"is_win":false},{"ticket":900,"is_win":true}]`,
  )
  play_to_the_end(tab)
  expect tab.is_visible("You and Mabel share the win")
    and tab.is_visible("You've won 2 of 3 rides.")
}
