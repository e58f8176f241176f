import ./board { Move }
import ./samples { play_all, ride_with_brass_at }

test "a ticket keeps its first outcome" {
  var outcomes = List<Outcome>()
  for (ticket, is_win) in [(11, false), (3, true), (11, true), (3, false)] {
    count_once(edit outcomes, Outcome { ticket, is_win })
  }

  expect outcomes == [Outcome { ticket: 11, is_win: false }, Outcome { ticket: 3, is_win: true }]
}

test "a ride is underway from any first move until its last" {
  var ride = ride_with_brass_at([0, 1, 2, 3, 4])
  expect not is_underway(ride.board)
  first = each(Move.peek, Move.stay, Move.swap(:ahead))
  play_all(edit ride, [first])
  while not ride.board.is_over() {
    expect is_underway(ride.board)
    expect ride.play(:stay, :firm) or ride.play(:take_one, :firm)
  }

  expect not is_underway(ride.board)
}
