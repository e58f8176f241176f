import ./samples { play_all, ride_with_brass_at }

test "prizes go in order, and points decide the places" {
  var ride = ride_with_brass_at([0, 1, 2, 5, 6])
  play_all(edit ride, [:stay, :stay, :stay, :stay, :take_two, :take_one, :take_two, :take_two])
  expect prizes_of(ride.board, :you) == [:pinwheel, :candy_floss]
  expect Rider.all.map(rider => score_of(ride.board, rider).points) == [5, 3, 0, 9]
  expect Rider.all.map(rider => ride_standings(ride.board).place_of(rider)) == [2, 3, 4, 1]
  expect ride_standings(ride.board).champions() == [:vesper]
}

test "iron breaks a tie" {
  var ride = ride_with_brass_at([0, 1, 2, 20, 21])
  play_all(edit ride, [:stay, :stay, :stay, :stay, :take_one, :take_one, :take_two])
  expect Rider.all.map(rider => ride_standings(ride.board).place_of(rider)) == [3, 2, 1, 4]
}

test "riders who are level on iron too share the win" {
  var ride = ride_with_brass_at([0, 1, 2, 20, 21])
  play_all(edit ride, [:stay, :stay, :stay, :stay, :take_one, :take_one, :take_one])
  expect Rider.all.map(rider => ride_standings(ride.board).place_of(rider)) == [3, 1, 1, 4]
  expect ride_standings(ride.board).champions() == [:mabel, :otto]
}

expect ride_standings(ride_with_brass_at([0, 1, 2, 3, 4]).board).champions().is_empty()
