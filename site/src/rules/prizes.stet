// What brass wins, and who wins the ride.
import ./board { Board }
import ./seating { Rider }
import ./standings { Score, Standings }

// Prizes are won in this order. The later ones are worth more, so a slow start can be made up.
pub table Prize | label: Str    | points: Int {
  pinwheel      | "Pinwheel"    | 2
  candy_floss   | "Candy floss" | 3
  drum          | "Tin drum"    | 3
  goldfish      | "Goldfish"    | 4
  bear          | "Giant bear"  | 5
}

pub fn prizes_of(board: Board, rider: Rider) -> List<Prize> {
  claim every prize: Prize {
    result.has(prize) == (board.winners.get(Int(prize)) == rider)
  }

  Prize.all.filter(prize => board.winners.get(Int(prize)) == rider)
}

// These are README.md's numbers, and not the table's, so that a slip in that shows.
spec fn points_won(board: Board, rider: Rider) -> Int {
  range_list(0, 5)
    .sum(brass => if board.winners.get(brass) == rider { [2, 3, 3, 4, 5][brass] } else { 0 })
}

spec fn is_ahead(board: Board, rider: Rider, other: Rider) -> Bool {
  lead = points_won(board, rider) - points_won(board, other)
  lead > 0 or (lead == 0 and board.iron_of(rider) > board.iron_of(other))
}

pub fn score_of(board: Board, rider: Rider) -> Score {
  claim result.points == points_won(board, rider) and result.iron == board.iron_of(rider)

  Score { points: prizes_of(board, rider).sum(prize => prize.points), iron: board.iron_of(rider) }
}

pub fn ride_standings(board: Board) -> Standings {
  claim every rider: Rider { result.score(rider) == score_of(board, rider) }
  claim every rider: Rider {
    result.place_of(rider) == 1 + Rider.all.count(other => is_ahead(board, other, rider))
  }

  // Nobody wins a ride without winning a prize.
  claim every rider: Rider {
    result.champions().has(rider) == (board.winners.has(rider) and result.place_of(rider) == 1)
  }

  // Once any prize has been won, whoever is in first place has points.
  prove if board.winners.first() is some(first) { points_won(board, first) > 0 }
  Standings { scores: Rider.all.map(rider => score_of(board, rider)) }
}
