import ./samples { play_all, ride_with_brass_at }

test "a lap gives out rings in order, and a fumble removes none" {
  var ride = ride_with_brass_at([1, 3, 10, 20, 29])
  play_all(edit ride, [:stay, :stay, :stay, :stay, :take_one])
  expect ride.play(:take_two, :slips)
  expect ride.board.dispensed == [:iron]
  play_all(edit ride, [:let_go, :take_two])
  expect ride.board.dispensed == [:iron, :brass, :iron]
  expect ride.board.winners == [:vesper]
}

test "a peek shows six rings to its buyer alone" {
  var ride = ride_with_brass_at([1, 6, 10, 20, 29])
  play_all(edit ride, [:peek])
  expect ride.view_for(:you).peeked == [:iron, :brass, :iron, :iron, :iron, :iron]
  expect ride.view_for(:mabel).peeked.is_empty() and ride.opened_chute() is none
  play_all(edit ride, [:stay, :stay, :stay, :stay, :take_one])
  expect ride.view_for(:you).peeked == [:brass, :iron, :iron, :iron, :iron]
}

test "a move from the wrong half of a lap is refused" {
  var ride = ride_with_brass_at([1, 6, 10, 20, 29])
  expect not ride.play(:take_one, :firm)
  play_all(edit ride, [:stay, :stay, :stay, :stay])
  expect not ride.play(:swap(:ahead), :firm)
}

test "the ride ends with the last brass ring" {
  var ride = ride_with_brass_at([0, 1, 2, 3, 4])
  play_all(edit ride, [:stay, :stay, :stay, :stay, :take_two, :take_two, :take_one])
  expect ride.board.is_over() and ride.opened_chute()?.size == 30
  expect not ride.play(:take_one, :firm)
}

test "the last ring in the chute can't be taken as two" {
  var ride = ride_with_brass_at([0, 1, 2, 3, 29])
  while ride.board.rings_left() > 2 { _ = ride.play(:stay, :firm) or ride.play(:take_two, :firm) }
  play_all(edit ride, [:take_one, :peek])
  expect ride.view_for(ride.board.mover()).peeked == [:brass]
  expect not ride.play(:take_two, :firm) and ride.play(:take_one, :slips)
  expect ride.board.is_over()
}

test "the events tell who did what, where the chute stood and how far they had seen" {
  var ride = ride_with_brass_at([1, 2, 10, 20, 29])
  play_all(edit ride, [:peek, :swap(:ahead), :stay, :stay, :stay, :take_two, :peek])
  expect ride.play(:take_two, :slips)
  play_all(edit ride, [:let_go, :take_two, :stay])
  expect ride.board.events.map(event => (event.rider, event.deed, event.front, event.seen_to)) == [
    (:you, :peeked, 0, 0),
    (:you, :swapped(:vesper, 0, 3), 0, 6),
    (:mabel, :stayed, 0, 0),
    (:otto, :stayed, 0, 0),
    (:vesper, :stayed, 0, 0),
    (:vesper, :took([:iron, :brass]), 0, 0),
    (:mabel, :peeked, 2, 0),
    (:mabel, :fumbled, 2, 8),
    (:otto, :let_go, 2, 0),
    (:you, :took([:brass, :iron]), 2, 6),
    (:mabel, :stayed, 4, 8),
  ]
}
