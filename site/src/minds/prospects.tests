import ../rules/board { Move }
import ../rules/samples { play_all, ride_with_brass_at }

// Each horse's chance at a brass ring, from all 81 ways in which four riders can take none, one or
// two. Only the first horse's rider may have seen it.
fn counted_chances(start_depth: Int, is_seen: Bool) -> [F64; 4] {
  var chances = [0.0; 4]
  for way in 0..81 {
    var depth = start_depth, weight = 1.0, taker: Int? = none
    for horse, count in [way % 3, way / 3 % 3, way / 9 % 3, way / 27] {
      reaches = if horse == 0 and is_seen and depth == 1 { 0.95 } else { 0.25 }
      weight *= if count == 1 { 1.0 - reaches } else { reaches / 2.0 }
      if taker is none and depth < max(count, 1) { taker = horse }
      depth -= count
    }

    if taker is some(horse) {
      chances[horse] += weight
    } else {
      for edit chance in chances { chance += weight / 4.0 }
    }
  }

  chances
}

test "a rider's hopes match a count of every way that the lap can go" {
  // You see six rings, and then four or five of them are taken.
  var ride = ride_with_brass_at([10, 12, 15, 20, 29])
  play_all(edit ride, [:peek, :stay, :stay, :stay, :stay, :take_one, :take_one, :take_one])
  play_all(edit ride, [each(Move.take_one, Move.take_two)])
  board = ride.board

  depth = each(0..10)
  chances = List.filled_by(board.rings_left(), at => if at == depth { 1.0 } else { 0.0 })
  counted = counted_chances(depth, board.front() + depth < 6)
  for horse, rider in board.seating.riders {
    outlook = Outlook { rider, board, seating: board.seating, chances }
    expect (outlook.expected_brass(0, 0) - counted[horse]).abs() < 1e-9
  }
}
