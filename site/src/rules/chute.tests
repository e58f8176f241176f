import random

test "rings leave in their shuffled order" (seed: u32) {
  var rng = random.new(seed)
  var chute = Chute.shuffled(edit rng)
  loaded = copy chute.rings
  for ring in loaded { expect chute.dispense() == ring }
}

test "brass is about as likely in one place as in another" {
  var rng = random.new(1), times_brass = [0; 30]
  for _ in 0..3000 {
    for at, ring in Chute.shuffled(edit rng).rings {
      if ring == :brass { times_brass[at] += 1 }
    }
  }

  expect times_brass.all(times => 420 < times < 580)
}

expect Chute.loaded(List.filled(30, Metal.iron)) is none
expect Chute.loaded(List.filled(5, Metal.brass)) is none
