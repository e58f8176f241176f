import ../rules/samples { play_all, ride_with_brass_at }

test "you can't move for a rival, nor a rival for you" {
  var ride = ride_with_brass_at([1, 12, 15, 20, 29])
  expect play_for_rival(1, edit ride) is none
  expect not play_for_you(1, edit ride, :take_one) and play_for_you(1, edit ride, :stay)
  expect not play_for_you(1, edit ride, :stay)
  expect play_for_rival(1, edit ride) == :peek
  expect ride.board.events.map(event => event.rider) == [:you, :mabel]
}
