import ./board { Move }
import ./samples { play_all, ride_with_brass_at }

test "a ticket keeps its first outcome" {
  var outcomes = List<Outcome>()
  for (ticket, is_win) in [(11, false), (3, true), (11, true), (3, false)] {
    count_once(edit outcomes, Outcome { ticket, is_win })
  }

  expect outcomes == [Outcome { ticket: 11, is_win: false }, Outcome { ticket: 3, is_win: true }]
}

test "a ride is underway from any first move until its last" {
  var ride = ride_with_brass_at([0, 1, 2, 3, 4])
  expect not is_underway(ride.board)
  first = each(Move.peek, Move.stay, Move.swap(:ahead))
  play_all(edit ride, [first])
  while not ride.board.is_over() {
    expect is_underway(ride.board)
    expect ride.play(:stay, :firm) or ride.play(:take_one, :firm)
  }

  expect not is_underway(ride.board)
}

test "an evening is spoiled by its own outcome, or by a ticket that it has yet to finish" {
  evening = Evening(99_999)
  lost = [Outcome { ticket: 1, is_win: false }]
  expect [0, 1, 2, 3].map(done => is_spoiled(evening, done, lost, [])) == [true, true, false, false]
  expect is_spoiled(Evening(1), 2, [], lost) and not is_spoiled(evening, 0, [], lost)
  expect not is_spoiled(Evening(2), 0, lost, []) and not is_spoiled(Evening(99_997), 0, lost, [])
}
