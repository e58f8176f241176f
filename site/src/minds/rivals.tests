import random
import ../rules/board { Start }
import ../rules/prizes { ride_standings }
import ../rules/ride { Ride }
import ../rules/samples { play_all, ride_with_brass_at }
import ../rules/ticket { Ticket, fresh_ride, play, whims_on }
import ./hindsight { look_back }

fn next_move(ride: Ride) -> Move { choose(ride.view_for(ride.board.mover()), random.new(1)) }

fn ride_with_real_rivals(ticket: Ticket, you_think: Bool) -> Ride {
  var ride = fresh_ride(ticket)
  while not ride.board.is_over() {
    mover = ride.board.mover()
    move: Move = if mover != :you or you_think {
      choose(ride.view_for(mover), whims_on(ticket, ride.board.turn))
    } else if ride.board.allows(:stay) {
      :stay
    } else {
      :take_one
    }

    expect play(ticket, edit ride, move)
  }

  ride
}

test "a rival peeks, and swaps toward the brass that she sees" {
  (brass, wanted) = each((0, Move.swap(:ahead)), (1, Move.stay))
  var ride = ride_with_brass_at([brass, 12, 15, 20, 29])
  play_all(edit ride, [:stay])
  expect next_move(ride) == :peek
  play_all(edit ride, [:peek])
  expect next_move(ride) == wanted
}

test "a rival risks two rings for brass in second place, but not for brass in first" {
  (brass, wanted) = each((1, Move.take_one), (2, Move.take_two))
  var ride = ride_with_brass_at([brass, 12, 15, 20, 29])
  play_all(edit ride, [:stay, :peek, :stay, :stay, :stay, :take_one])
  expect next_move(ride) == wanted
}

test "rivals act alike whatever your peek showed, until they see it for themselves" {
  var ride = ride_with_brass_at([each(0..8), 12, 15, 20, 29])
  var barren = ride_with_brass_at([25, 26, 27, 28, 29])
  moves = [Move.peek, each(Move.stay, Move.swap(:ahead), Move.swap(:behind))]
  play_all(edit ride, moves)
  play_all(edit barren, moves)
  expect guess(ride.view_for(:mabel)) == guess(barren.view_for(:mabel))
  expect next_move(ride) == next_move(barren)
}

test "thinking wins clearly more rides than always taking one ring" {
  set_time_limit(120s)
  var thinking = 0, plodding = 0
  for ticket in 1..=150 {
    if ride_standings(ride_with_real_rivals(ticket, true).board).champions().has(:you) {
      thinking += 1
    }

    if ride_standings(ride_with_real_rivals(ticket, false).board).champions().has(:you) {
      plodding += 1
    }
  }

  expect thinking * 2 > plodding * 3
}

test "Mabel and Otto, who never bluff, make the best trade by the guesses that the review shows" {
  trades = [Move.stay, Move.swap(:ahead), Move.swap(:behind)]
  for ticket in 1..=20 {
    var ride = fresh_ride(ticket), views = List<View>(), moves = List<Move>()
    while not ride.board.is_over() {
      view = ride.view_for(ride.board.mover())
      move = choose(view, whims_on(ticket, ride.board.turn))
      expect play(ticket, edit ride, move)
      views.push(view)
      moves.push(move)
    }

    for step, move in moves {
      (rider, board) = (views[step].rider, views[step].board)
      if rider is :you | :vesper or not trades.has(move) { continue }
      shown = look_back(ticket, moves, step) else panic("the ride is over")
      chances = shown.minds[Int(rider)].chances
      outlook = Outlook { rider, board, seating: board.seating, chances }
      for other in trades {
        expect not board.allows(other) or worth(outlook, other) <= worth(outlook, move)
      }
    }
  }
}

test "Mabel always peeks, Otto seldom does, and only Vesper swaps when she has seen no brass" {
  // These are out of 1,000 rides, and the rivals trade in this order.
  (stays, usual_peeks, usual_bluffs) = each((1, 1000, 0), (2, 250, 0), (3, 550, 300))
  var blind = ride_with_brass_at([10, 12, 15, 20, 29])
  play_all(edit blind, List.filled(stays, Move.stay))
  var informed = copy blind
  play_all(edit informed, [:peek])

  rider = blind.board.mover()
  var peeks = 0, bluffs = 0
  for ticket in 1..=1000 {
    whims = whims_on(ticket, blind.board.turn)
    if choose(blind.view_for(rider), whims) != :peek { continue }
    peeks += 1
    if choose(informed.view_for(rider), whims) is :swap(_) { bluffs += 1 }
  }

  for (count, usual) in [(peeks, usual_peeks), (bluffs, usual_bluffs)] {
    expect if usual is 0 | 1000 { count == usual } else { (count - usual).abs() < 50 }
  }
}

test "Otto nearly always risks two rings unseen, and Mabel mostly doesn't" {
  var passes = [0; 4], reaches = [0; 4]
  for ticket in 1..=60 {
    for event in ride_with_real_rivals(ticket, true).board.events {
      if event.phase != :passing or event.deed is :peeked or event.seen_to > event.front {
        continue
      }

      passes[Int(event.rider)] += 1
      if event.deed is :fumbled | :took([_, _]) { reaches[Int(event.rider)] += 1 }
    }
  }

  expect 100 * reaches[Int(Rider.otto)] / passes[Int(Rider.otto)] > 80
  expect 100 * reaches[Int(Rider.mabel)] / passes[Int(Rider.mabel)] < 50
}

// The proofs say nothing of a choice that panics, which would leave the ride stuck.
test "a rival finds a move however oddly the ride has gone" (ticket: Ticket, tries: [Move; 200]) {
  var ride = fresh_ride(ticket)
  for move in tries {
    if play(ticket, edit ride, move) and not ride.board.is_over() {
      expect ride.board.allows(next_move(ride))
    }
  }
}

test "Otto follows an eager swap, unless its rider was caught bluffing" {
  is_caught = each(false, true)
  start = Start { caught: if is_caught { [:mabel] } else { [] }, iron: [4, 4, 2, 4] }
  var ride = ride_with_brass_at([9, 12, 15, 20, 29], start: start)
  play_all(edit ride, [:swap(:behind), :peek, :swap(:behind)])
  expect next_move(ride) == if is_caught { Move.stay } else { Move.swap(:ahead) }
}
