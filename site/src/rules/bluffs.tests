import ./board { Move }
import ./samples { play_all, ride_with_brass_at }

// The motive for a swap to the third horse, in a chute where only ring `brass` is brass.
fn motive(front: Int, seen_to: Int, brass: Int) -> Motive? {
  rings = List.filled_by(30, ring => if ring == brass { Metal.brass } else { Metal.iron })
  swap = Event { rider: :otto, deed: :swapped(:you, 1, 2), lap: 3, phase: :trading, front, seen_to }
  motive_for(swap, rings)
}

test motive {
  10, 12, 12 => some(:blind(12))
  10, 13, 12 => some(:saw_brass(12))
  10, 13, 13 => some(:saw_iron(12))
  10, 14, 13 => some(:saw_brass(13))
  10, 16, 14 => some(:saw_iron(12))
  27, 30, 27 => some(:saw_iron(29))
  28, 30, 29 => none
  10, 0, 9   => some(:counted(12, :iron))
  10, 0, 10  => some(:blind(12))
  10, 12, 11 => some(:counted(12, :iron))
  27, 28, 29 => some(:blind(29))
  27, 29, 29 => some(:counted(29, :brass))
}

test "everyone who bluffed is caught, once, and nobody else" {
  var ride = ride_with_brass_at([2, 10, 20, 28, 29])

  // You peek and go for ring 4, which is iron. Mabel swaps blind, and Otto has seen brass behind
  // the iron that he goes for. Vesper bluffs for ring 4, and again on lap 2.
  play_all(edit ride, [
    :peek, :swap(:ahead), :swap(:ahead), :peek, :swap(:ahead), :peek, :swap(:behind),
  ])
  play_all(edit ride, List.filled(4, Move.let_go) + [:stay, :stay, :swap(:behind)])
  while ride.play(:stay, :firm) or ride.play(:let_go, :firm) {}
  rings = ride.opened_chute() else panic("the ride is over")
  expect bluffers(ride.board.events, rings) == [:you, :vesper]
}
