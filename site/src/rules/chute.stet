// The dispenser's chute, which gives out its rings in the order in which they were loaded.
import random { Rng }

pub const ring_count = 30
pub const brass_count = 5

pub type Metal = iron | brass

// `rings` never changes. The first `taken` of them have left the chute.
pub type Chute { pub readonly rings: List<Metal>, pub readonly taken: Size = 0 }
  claim @rings.size == ring_count and @taken <= ring_count
  claim count_brass(@rings) == brass_count

pub fn count_brass(rings: [Metal]) -> Size { rings.count(ring => ring == :brass) }

// Returns none unless these are a full load.
pub fn Chute.loaded(take rings: List<Metal>) -> Chute? {
  if rings.size != ring_count or count_brass(rings) != brass_count { return none }
  Chute { rings }
}

pub fn Chute.shuffled(edit rng: Rng) -> Chute {
  claim result.taken == 0

  var rings =
    List.filled(brass_count, Metal.brass) + List.filled(ring_count - brass_count, Metal.iron)
  rng.shuffle(edit rings)
  Chute { rings }
}

pub fn Chute.dispense(edit self) -> Metal {
  require @taken < ring_count
  claim result == @rings[old @taken]
  claim @rings == old @rings and @taken == old @taken + 1

  @taken += 1
  @rings[@taken - 1]
}
