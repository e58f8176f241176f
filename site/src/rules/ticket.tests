import ./seating { Rider }

test "a ride's moves replay to the same ride" (ticket: Ticket, tries: List<Move>) {
  var ride = fresh_ride(ticket), moves = List<Move>()
  for move in tries {
    if play(ticket, edit ride, move) { moves.push(move) }
  }

  expect replay(ticket, moves) == ride
}

expect replay(7, [:take_one]) is none
expect fresh_ride(7) != fresh_ride(8)

test "about half of all reaches are fumbled" {
  var slips = 0
  for ticket in 1..=50 {
    for turn in 0..40 {
      if grip_on(ticket, turn) == :slips { slips += 1 }
    }
  }

  expect 940 < slips < 1060
}

// Whether a reach for two would be fumbled, on each of a ride's 48 passes. Nobody really takes a
// ring, so that the ride lasts all its laps, and everyone makes `trade` whenever they can.
fn fumbles_on(ticket: Ticket, trade: Move = :stay) -> List<Bool> {
  var ride = fresh_ride(ticket), fumbles = List<Bool>()
  while not ride.board.is_over() {
    if play(ticket, edit ride, trade) or play(ticket, edit ride, :stay) { continue }
    var reached = copy ride
    expect play(ticket, edit reached, :take_two)
    fumbles.push(reached.board.dispensed.is_empty())
    expect play(ticket, edit ride, :let_go)
  }

  fumbles
}

// Each row has one ticket's tosses of many coins. Of 1,000 tosses, a fair coin wins 500, and two
// unrelated coins agree on 500, give or take 16. This allows five times that.
fn expect_fair_and_unrelated(tosses: [List<Bool>]) {
  expect tosses.size == 1000
  for coin in 0..tosses[0].size {
    expect 420 < tosses.count(row => row[coin]) < 580
    for other in 0..coin {
      expect 420 < tosses.count(row => row[coin] == row[other]) < 580
    }
  }
}

test "each pass of a ride is fumbled half the time, whatever happens on any other" {
  expect_fair_and_unrelated(List.filled_by(1000, index => fumbles_on(index + 1)))
}

test "a rival's whims say nothing of any grip, or of another turn's whims" {
  expect_fair_and_unrelated(List.filled_by(1000, index => {
    var tosses = List<Bool>()
    for turn in 0..96 {
      var whims = whims_on(index + 1, turn)
      tosses.extend([whims.chance(0.5), grip_on(index + 1, turn) == :slips])
    }

    tosses
  }))
}

test "no peek or swap changes which passes are fumbled" (ticket: Ticket) {
  trade = each(Move.peek, Move.swap(:ahead), Move.swap(:behind))
  expect fumbles_on(ticket, trade: trade) == fumbles_on(ticket)
}

// Saved rides and shared tickets depend on these, so they mustn't change from one release to the
// next.
test "a ticket keeps its chute, its horses and its fumbles" {
  var ride = fresh_ride(3)
  expect ride.board.seating.riders == [Rider.otto, :you, :mabel, :vesper]
  while play(3, edit ride, :stay) or play(3, edit ride, :let_go) {}
  rings = ride.opened_chute() else panic("the ride is over")
  expect rings.map(ring => if ring == :brass { "B" } else { "." }).join("")
    == "..BB..B.......B.....B........."
  expect fumbles_on(3).map(is_fumbled => if is_fumbled { "F" } else { "." }).join("")
    == "..FF..F...FF.FF...FF.F.F.FF..FFF....FF.FFF...F.."
}

test "a ride is replayed with the iron that its riders brought" {
  moves = [Move.peek, Move.swap(:ahead)]
  ride = replay(11, moves, start: Start { iron: [10, 9, 8, 7] }) else panic("both are allowed")
  expect Rider.all.map(rider => ride.board.iron_of(rider)) == [6, 9, 8, 9]
  expect replay(11, moves, start: Start { iron: [3, 4, 4, 4] }) is none
}
