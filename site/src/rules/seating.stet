// Who rides which horse.
import random { Rng }

pub table Rider | label: Str {
  you           | "You"
  mabel         | "Mabel"
  otto          | "Otto"
  vesper        | "Vesper"
}

// Horses are numbered in the order in which they pass the dispenser on each lap.
pub type Horse = Int where 0 <= it < 4

pub type Side = ahead | behind

// The horses stand in a circle, so the first and the last are neighbors too.
pub fn neighbor(horse: Horse, side: Side) -> Horse {
  claim (result - horse).abs() == 1 or (result - horse).abs() == 3

  match side {
    :ahead => (horse + 3) % 4
    :behind => (horse + 1) % 4
  }
}

// Each horse carries one rider, nobody is on two horses, and nobody is left without one.
pub type Seating { pub readonly riders: [Rider; 4] }
  claim every a in 0..4 {
    every b in 0..a { @riders[a] != @riders[b] }
  }
  claim every rider: Rider { @riders.has(rider) }

pub fn Seating.new() -> Seating { Seating { riders: [:you, :mabel, :otto, :vesper] } }

pub fn Seating.shuffled(edit rng: Rng) -> Seating {
  var seating = Seating()
  for horse in 1..4 { seating.swap(horse, rng.below(horse + 1)) }
  seating
}

pub fn Seating.horse_of(self, rider: Rider) -> Horse {
  claim @riders[result] == rider

  @riders.find(rider) else panic("every rider has a horse")
}

pub fn Seating.swap(edit self, a: Horse, b: Horse) {
  claim @riders[a] == old @riders[b] and @riders[b] == old @riders[a]
  claim every horse in 0..4 {
    horse == a or horse == b or @riders[horse] == (old @riders)[horse]
  }

  @riders.swap(a, b)
}
