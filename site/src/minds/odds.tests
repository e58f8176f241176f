type Weight = Int where 1 <= it <= 200
type Brass = Int where 0 <= it <= 7

expect brass_chances([1.0, 1.0, 1.0, 1.0], 1) == [0.25, 0.25, 0.25, 0.25]
expect brass_chances([6.0, 1.0, 1.0], 1) == [0.75, 0.125, 0.125]
expect brass_chances([], 0).is_empty()

test "the chances match a count of every placing" (tenths: [Weight; 7], brass: Brass) {
  weights = tenths.map(n => F64(n) / 10.0)
  var total = 0.0, with_ring = [0.0; 7]
  for placing in 0..128 {
    places = [0, 1, 2, 3, 4, 5, 6].filter(at => (placing >> at) % 2 == 1)
    if places.size != brass { continue }
    var weight = 1.0
    for at in places { weight *= weights[at] }
    for at in places { with_ring[at] += weight }
    total += weight
  }

  for at, chance in brass_chances(weights, brass) {
    expect (chance - with_ring[at] / total).abs() < 1e-9
  }
}
