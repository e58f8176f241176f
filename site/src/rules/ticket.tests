test "a ride's moves replay to the same ride" (ticket: Ticket, tries: List<Move>) {
  var ride = fresh_ride(ticket), moves = List<Move>()
  for move in tries {
    if play(ticket, edit ride, move) { moves.push(move) }
  }

  expect replay(ticket, moves) == ride
}

expect replay(7, [:take_one]) is none
expect fresh_ride(7) != fresh_ride(8)

test "about half of all reaches are fumbled" {
  var slips = 0
  for ticket in 1..=50 {
    for turn in 0..40 {
      if grip_on(ticket, turn) == :slips { slips += 1 }
    }
  }

  expect 940 < slips < 1060
}
