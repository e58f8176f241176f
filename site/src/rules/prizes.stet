// What brass wins, and who wins the ride.
import ./board { Board }
import ./seating { Rider }

// Prizes are won in this order. The later ones are worth more, so a slow start can be made up.
pub table Prize | label: Str    | points: Int {
  pinwheel      | "Pinwheel"    | 2
  candy_floss   | "Candy floss" | 3
  drum          | "Tin drum"    | 3
  goldfish      | "Goldfish"    | 4
  bear          | "Giant bear"  | 5
}

pub data Score { points: Int, iron: Int }

pub fn prizes_of(board: Board, rider: Rider) -> List<Prize> {
  claim every prize: Prize {
    result.has(prize) == (board.winners.get(Int(prize)) == rider)
  }

  Prize.all.filter(prize => board.winners.get(Int(prize)) == rider)
}

// These are README.md's numbers, and not the table's, so that a slip in that shows.
spec fn points_won(board: Board, rider: Rider) -> Int {
  range_list(0, 5)
    .sum(brass => if board.winners.get(brass) == rider { [2, 3, 3, 4, 5][brass] } else { 0 })
}

spec fn is_ahead(board: Board, rider: Rider, other: Rider) -> Bool {
  lead = points_won(board, rider) - points_won(board, other)
  lead > 0 or (lead == 0 and board.iron_of(rider) > board.iron_of(other))
}

pub fn score_of(board: Board, rider: Rider) -> Score {
  claim result.points == points_won(board, rider) and result.iron == board.iron_of(rider)

  Score { points: prizes_of(board, rider).sum(prize => prize.points), iron: board.iron_of(rider) }
}

// Iron only breaks a tie.
pub fn Score.beats(self, other: Score) -> Bool { (@points, @iron) > (other.points, other.iron) }

// Counts from 1. Riders who are level on both points and iron share a place.
pub fn place_of(board: Board, rider: Rider) -> Int {
  claim result == 1 + Rider.all.count(other => is_ahead(board, other, rider))

  spec points = score_of(board, rider).points
  claim if result == 1 {
    every other: Rider { score_of(board, other).points <= points }
  }

  claim result == 1
    or any other: Rider { other != rider and score_of(board, other).points >= points }

  score = score_of(board, rider)
  1 + Rider.all.count(other => score_of(board, other).beats(score))
}

// Nobody wins a ride without winning a prize.
pub fn champions(board: Board) -> List<Rider> {
  claim every rider: Rider {
    result.has(rider) == (board.winners.has(rider) and place_of(board, rider) == 1)
  }

  Rider.all.filter(rider => board.winners.has(rider) and place_of(board, rider) == 1)
}
