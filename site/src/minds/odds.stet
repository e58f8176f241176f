// Counting, for rings of which exactly so many are brass.

// Enough hints about one ring would round its chance to 1, which would pass for having seen it.
const least_doubt = 1e-12

// The chance that each ring is brass. A way of placing the brass is as likely as the product of its
// rings' weights, so suspecting one ring makes the others a little less likely.
pub fn brass_chances(weights: [F64], brass: Size) -> List<F64> {
  require brass <= weights.size
  claim result.size == weights.size

  // Only the count can make a ring certain, whatever the weights are.
  claim every chance in result {
    (chance <= 0.0) == (brass == 0) and (chance >= 1.0) == (brass == weights.size)
  }

  if brass == 0 { return List.filled(weights.size, 0.0) }
  if brass == weights.size { return List.filled(weights.size, 1.0) }
  total = weight_of_placings(weights, brass)
  List.filled_by(weights.size, at => {
    others = weights[..at] + weights[at + 1..]
    share = weights[at] * weight_of_placings(others, brass - 1) / total
    share.clamp(least_doubt, 1.0 - least_doubt)
  })
}

fn weight_of_placings(weights: [F64], brass: Size) -> F64 {
  // sums[n] is the weight of all the ways to place n brass rings among the rings so far.
  var sums = List.filled(brass + 1, 0.0)
  sums[0] = 1.0
  for weight in weights {
    for n in reverse 1..=brass { sums[n] += sums[n - 1] * weight }
  }

  sums[brass]
}
