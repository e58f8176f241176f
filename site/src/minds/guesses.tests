import ../rules/board { Deed, Move, Start }
import ../rules/ride { Grip }
import ../rules/samples { play_all, ride_with_brass_at }

fn is_near(a: F64, b: F64) -> Bool { (a - b).abs() < 1e-9 }

test "riders count the rings that have been taken" {
  var ride = ride_with_brass_at([0, 9, 10, 20, 29])
  expect guess(ride.view_for(:otto)).all(chance => is_near(chance, 5.0 / 30.0))
  play_all(edit ride, [:stay, :stay, :stay, :stay, :take_two])
  expect guess(ride.view_for(:otto)).size == 28
  expect guess(ride.view_for(:otto)).all(chance => is_near(chance, 4.0 / 28.0))
}

test "a peek settles six rings for its buyer, and changes nobody else's guess" {
  var ride = ride_with_brass_at([1, 2, 10, 20, 29])
  before = guess(ride.view_for(:mabel))
  play_all(edit ride, [:peek])
  yours = guess(ride.view_for(:you))
  expect yours[..6] == [0.0, 1.0, 1.0, 0.0, 0.0, 0.0] and is_near(yours[6], 3.0 / 24.0)
  expect guess(ride.view_for(:mabel)) == before
}

test "an eager swap points at a ring, even if it's a bluff" {
  var ride = ride_with_brass_at(each([1, 9, 10, 20, 29], [8, 9, 10, 20, 29]))
  play_all(edit ride, [:peek, :swap(:behind)])
  watcher = ride.view_for(:otto)

  // With weights of 0.2, 1.8 and 27 ones on the other rings, their placings of four brass rings
  // weigh 23,526.36 in all, and those of five weigh 116,883.
  expect is_near(guess(watcher)[1], 6.0 * 23_526.36 / (6.0 * 23_526.36 + 116_883.0))
  expect guess(watcher)[0] < 0.05
  expect guess(watcher, trust: 0.5)[1] < guess(watcher)[1]
  expect riders_eyeing(ride.board, 1) == [:you] and riders_eyeing(ride.board, 0).is_empty()
}

test "a blind swap is only a hunch, and tells its own rider nothing" {
  var ride = ride_with_brass_at([1, 9, 10, 20, 29])
  play_all(edit ride, [:swap(:behind)])

  // Odds of 5 to 25, times 1.3.
  expect is_near(guess(ride.view_for(:otto))[1], 6.5 / 31.5)
  expect is_near(guess(ride.view_for(:you))[1], 5.0 / 30.0)
  expect riders_eyeing(ride.board, 1).is_empty()
}

test "a pass gives something away, if its rider has peeked" {
  var ride = ride_with_brass_at([1, 9, 10, 20, 29])
  has_peeked = each(true, false)
  (move, depth, rises) =
    each((Move.take_two, 1, true), (Move.take_one, 0, false), (Move.let_go, 0, false))
  if has_peeked { play_all(edit ride, [:peek]) }
  play_all(edit ride, [:stay, :stay, :stay, :stay])
  expect ride.play(move, :slips)
  chances = guess(ride.view_for(:otto))
  ratio = chances[depth] / chances[20]
  expect if not has_peeked {
    is_near(ratio, 1.0)
  } else if rises {
    ratio > 2.0
  } else {
    ratio < 0.5
  }
}

test "guesses add up to the brass that's left, and never rule out the truth" (
  tries: [(Move, Grip); 150],
) {
  places = [1, 4, 11, 28, 29]
  var ride = ride_with_brass_at(places)
  for (move, grip) in tries { _ = ride.play(move, grip) }
  for rider in Rider.all {
    chances = guess(ride.view_for(rider))
    expect is_near(chances.sum(), F64(ride.board.brass_left()))
    for depth, chance in chances {
      expect if places.has(ride.board.front() + depth) { chance > 0.0 } else { chance < 1.0 }
    }
  }
}

test "no amount of bluffing makes a guess certain" {
  // Ring 2 is iron, and nobody takes it. All but Vesper peek, and fight over the second horse.
  var ride = ride_with_brass_at([8, 9, 10, 20, 29])
  while not ride.board.is_over() {
    mover = ride.board.mover()
    trade: Move = match ride.board.seating.horse_of(mover) {
      0 => :swap(:behind)
      2 => :swap(:ahead)
      else => :stay
    }

    if mover != :vesper { _ = ride.play(:peek, :firm) }
    expect ride.play(trade, :firm) or ride.play(:stay, :firm) or ride.play(:let_go, :firm)
    for chance in guess(ride.view_for(:vesper)) { expect 0.0 < chance < 1.0 }
  }
}

// What a deed hints at, once ten rings have left the chute.
fn hints(deed: Deed, seen_to: Int) -> List<(Int, F64)> {
  event = Event { rider: :otto, deed, lap: 3, phase: :trading, front: 10, seen_to }
  tells(event, []).map(tell => (tell.ring, tell.factor))
}

test "a deed hints at rings that its rider had seen, and a blind swap only at the one in line" {
  expect hints(:swapped(:you, 1, 2), 14) == [(12, 6.0), (13, 1.8), (11, 0.2)]
  expect hints(:swapped(:you, 1, 2), 13) == [(12, 6.0), (11, 0.2)]
  expect hints(:swapped(:you, 1, 2), 12) == [(12, 1.3)]
  expect hints(:swapped(:you, 0, 3), 6) == [(13, 1.3)]
  expect hints(:fumbled, 12) == [(10, 0.2), (11, 3.0)]
  expect hints(:fumbled, 11) == [(10, 0.2)]
  expect hints(:fumbled, 10).is_empty()
  expect hints(:took([:iron]), 12) == [(11, 0.2)]
  expect hints(:took([:iron]), 11).is_empty()
  expect hints(:took([:brass]), 16).is_empty()
  expect hints(:took([:iron, :iron]), 16).is_empty()
  expect hints(:let_go, 11) == [(10, 0.1)]
  expect hints(:let_go, 10).is_empty()
  expect hints(:stayed, 16).is_empty()
  expect hints(:peeked, 14).is_empty()
}

test "a hint follows its ring up the chute, and fools everyone but the rider who gave it" {
  var ride = ride_with_brass_at([8, 9, 10, 20, 29])
  play_all(edit ride, [:stay, :peek, :swap(:behind), :stay, :stay, :take_one])
  for watcher in Rider.all {
    weights = if watcher == :mabel { [1.0, 1.0, 1.0, 1.0] } else { [0.2, 6.0, 1.8, 1.0] }
    for depth, weight in weights {
      expect is_near(suspicions(ride.board, watcher, 1.0)[depth], weight)
    }
  }
}

test "a caught rider's swap reads as it would have without her peek" {
  places = [2, 9, 10, 20, 29]
  var caught = ride_with_brass_at(places, start: Start { caught: [:mabel] })
  var blind = ride_with_brass_at(places)
  play_all(edit caught, [:stay, :peek, :swap(:behind)])
  play_all(edit blind, [:stay, :swap(:behind)])
  for watcher in [Rider.you, Rider.otto, Rider.vesper] {
    expect guess(caught.view_for(watcher)) == guess(blind.view_for(watcher))
  }

  expect riders_eyeing(caught.board, 2).is_empty() and guess(caught.view_for(:mabel))[2] == 1.0
}

test "a caught rider's pass, and anyone else's swap, are read as usual" {
  places = [2, 9, 10, 20, 29]
  var caught = ride_with_brass_at(places, start: Start { caught: [:you] })
  var usual = ride_with_brass_at(places)
  for move in [Move.peek, :stay, :peek, :swap(:behind), :stay, :stay, :take_two] {
    expect caught.play(move, :slips) and usual.play(move, :slips)
  }

  expect guess(caught.view_for(:otto)) == guess(usual.view_for(:otto))
  expect riders_eyeing(caught.board, 1) == [:you] and riders_eyeing(caught.board, 2) == [:mabel]
}
