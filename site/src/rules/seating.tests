import random

expect neighbor(2, :ahead) == 1 and neighbor(2, :behind) == 3
expect neighbor(0, :ahead) == 3 and neighbor(3, :behind) == 0

test "a swap moves just two riders" {
  var seating = Seating()
  seating.swap(0, 3)
  expect seating.riders == [:vesper, :mabel, :otto, :you]
  expect seating.horse_of(:you) == 3
}

test "a shuffle can give any of the 24 seatings" {
  var rng = random.new(1), found = Set<List<Int>>()
  for _ in 0..400 {
    found.add(Seating.shuffled(edit rng).riders.map(rider => Int(rider)))
  }

  expect found.size == 24
}
