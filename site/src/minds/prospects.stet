// How much brass a rider can hope for, from where they sit.
import ../rules/board { Board }
import ../rules/seating { Rider, Seating }
import ../rules/ticket { fumble_chance }

// A ring that's still there next lap could go to anyone.
const open_chance = 0.25

// `seating` may be one that the rider is only thinking about. `chances` are their guesses.
pub data Outlook { rider: Rider, board: Board, seating: Seating, chances: List<F64> }

// The brass that the rider can expect once `gone` more rings have left and `horse` is next.
pub fn Outlook.expected_brass(self, horse: Int, gone: Size) -> F64 {
  var total = 0.0
  for depth in gone..@chances.size {
    total += @chances[depth] * @chance_to_get(@board.front() + depth, depth - gone, horse)
  }

  total
}

// The chance that the rider gets `ring`, supposing that it's brass and has `depth` rings before it.
fn Outlook.chance_to_get(self, ring: Int, depth: Int, horse: Int) -> F64 {
  if depth >= 2 * (4 - horse) { return open_chance }
  passer = @seating.riders[horse]
  if_taken = if passer == @rider { 1.0 } else { 0.0 }
  if depth == 0 { return if_taken }

  after_one = @chance_to_get(ring, depth - 1, horse + 1)
  after_two = if depth == 1 { if_taken } else { @chance_to_get(ring, depth - 2, horse + 1) }
  after_fumble = @chance_to_get(ring, depth, horse + 1)
  after_reach = fumble_chance * after_fumble + (1.0 - fumble_chance) * after_two

  // Someone who has seen brass in second place will nearly always go for it.
  reaches = if depth == 1 and @board.seen_by(passer) > ring { 0.95 } else { 0.25 }
  reaches * after_reach + (1.0 - reaches) * after_one
}
