// An evening is three rides on tickets in a row. It holds what the finished rides have passed on,
// and its methods take the board of the ride in play.
import ./bluffs { bluffers, is_bluff }
import ./board { Board, Move, Start, most_iron_brought, starting_iron }
import ./prizes { score_of }
import ./ride { Ride }
import ./seating { Rider }
import ./standings { Score, Standings }
import ./ticket { Ticket, fresh_ride, highest_ticket, replay }

pub const rides_per_evening = 3

// `points` is indexed by rider.
pub data PastRide { moves: List<Move>, points: [Int; 4] }

// `start` is what the riders brought to the ride in play.
pub type Evening {
  pub readonly first_ticket: Ticket,
  pub readonly earlier: List<PastRide> = [],
  pub readonly start: Start = Start {},
}
  claim @earlier.size < rides_per_evening
  // The first ride is just like a single one, so nothing comes from another evening.
  claim if @earlier.is_empty() { @start == Start {} }

pub fn Evening.new(first_ticket: Ticket) -> Evening { Evening { first_ticket } }

pub fn Evening.tickets(self) -> List<Ticket> {
  claim result.size == 3 and result[0] == @first_ticket
  claim every ride in 1..3 {
    result[ride] == if result[ride - 1] == 99_999 { 1 } else { result[ride - 1] + 1 }
  }

  List.filled_by(rides_per_evening, ride => (@first_ticket - 1 + ride) % highest_ticket + 1)
}

// The ticket of the ride in play.
pub fn Evening.ticket(self) -> Ticket { @tickets()[@earlier.size] }

pub fn Evening.is_last_ride(self) -> Bool { @earlier.size == rides_per_evening - 1 }

pub fn Evening.rides_finished(self, board: Board) -> Size {
  @earlier.size + if board.is_over() { 1 } else { 0 }
}

pub fn Evening.is_over(self, board: Board) -> Bool { @is_last_ride() and board.is_over() }

// What the riders would bring to another ride. It's none until this one is over.
pub fn start_after(ride: Ride) -> Start? {
  claim never panics
  claim (result is not none) == ride.board.is_over()
  claim if result is some(start) {
    ride.opened_chute() is some(rings) and every rider: Rider {
      start.iron[Int(rider)] == 4 + ride.board.iron_of(rider) / 2
        and start.caught.has(rider)
          == ride.board.events.any(event => event.rider == rider and is_bluff(event, rings))
    }
  }

  rings = try ride.opened_chute()
  var iron = Start {}.iron
  for rider in Rider.all {
    iron[Int(rider)] = starting_iron + ride.board.iron_of(rider) / 2
  }

  prove iron.sum() <= most_iron_brought
  Start { iron, caught: bluffers(ride.board.events, rings) }
}

// The evening at its next ride. Returns none unless there is one, and `moves` finish this one.
pub fn Evening.next(self, moves: [Move]) -> Evening? {
  spec ridden = replay(@ticket(), moves, start: @start)
  claim (result is not none)
    == (@earlier.size < 2 and ridden is some(ride) and ride.board.is_over())
  claim if result is some(next) {
    ridden is some(ride)
      and next.first_ticket == @first_ticket
      and next.start == start_after(ride)
      and next.earlier.size == @earlier.size + 1
      and next.earlier[..@earlier.size] == @earlier
      and next.earlier[@earlier.size].moves == moves
      and every rider: Rider {
        next.earlier[@earlier.size].points[Int(rider)] == score_of(ride.board, rider).points
      }
  }

  if @is_last_ride() { return none }
  finished = try replay(@ticket(), moves, start: @start)
  start = try start_after(finished)
  var points = [0; 4]
  for rider in Rider.all { points[Int(rider)] = score_of(finished.board, rider).points }
  Evening { ..self, earlier: copy @earlier + [PastRide { moves, points }], start }
}

// `rides` has the moves of each earlier ride. Returns none if they aren't an evening's.
pub fn replay_evening(first_ticket: Ticket, rides: [List<Move>]) -> Evening? {
  // The moves come from storage, so they could be anything.
  claim never panics
  claim if result is some(reached) {
    reached.first_ticket == first_ticket and reached.earlier.map(past => past.moves) == rides
  }

  var evening = Evening(first_ticket)
  for moves in rides { evening = try evening.next(moves) }
  evening
}

// Nothing else follows a rider into a ride. It has its ticket's own chute and horses, and nobody
// has a prize or has seen a ring.
pub proof fn only_the_start_is_brought(ticket: Ticket, start: Start, rider: Rider) {
  spec ride = fresh_ride(ticket, start: start)
  spec single = fresh_ride(ticket)
  claim ride.hidden() == single.hidden() and ride.board.seating == single.board.seating
  claim ride.board.start == start and ride.board.iron_of(rider) == start.iron[Int(rider)]
  claim ride.board.events.is_empty() and ride.board.winners.is_empty()
  claim ride.board.seen_by(rider) == 0
}

// Ride by ride, up to the one in play.
pub fn Evening.points_of(self, board: Board, rider: Rider) -> List<Int> {
  @earlier.map(past => past.points[Int(rider)]) + [score_of(board, rider).points]
}

pub fn Evening.total(self, board: Board, rider: Rider) -> Int {
  claim result == @earlier.sum(past => past.points[Int(rider)]) + score_of(board, rider).points

  @points_of(board, rider).sum()
}

// By the totals so far, and the iron of the ride in play.
pub fn Evening.standings(self, board: Board) -> Standings {
  claim every rider: Rider {
    result.score(rider).points == @total(board, rider)
      and result.score(rider).iron == board.iron_of(rider)
  }

  claim every rider: Rider {
    result.place_of(rider) == 1 + Rider.all.count(other => @is_ahead(board, other, rider))
  }

  scores =
    Rider.all.map(rider => Score { points: @total(board, rider), iron: board.iron_of(rider) })
  Standings { scores }
}

spec fn Evening.is_ahead(self, board: Board, rider: Rider, other: Rider) -> Bool {
  lead = @total(board, rider) - @total(board, other)
  lead > 0 or (lead == 0 and board.iron_of(rider) > board.iron_of(other))
}

// Empty until the evening is over.
pub fn Evening.champions(self, board: Board) -> List<Rider> {
  claim every rider: Rider {
    result.has(rider)
      == (@earlier.size == 2
        and board.is_over()
        and @total(board, rider) > 0
        and every other: Rider {
          lead = @total(board, rider) - @total(board, other)
          lead > 0 or (lead == 0 and board.iron_of(rider) >= board.iron_of(other))
        })
  }

  // If anyone has won a prize, the evening doesn't end without a winner.
  claim if @is_over(board) and Rider.all.any(rider => @total(board, rider) > 0) {
    not result.is_empty()
  }

  if not @is_over(board) { return [] }
  @standings(board).champions()
}

// The steps can't contradict the headline: a winner stands above everyone who didn't win, and as
// high as anyone who did.
pub proof fn winners_stand_highest(evening: Evening, board: Board, winner: Rider, other: Rider) {
  spec winners = evening.champions(board)
  spec standings = evening.standings(board)
  claim if winners.has(winner) {
    standings.place_of(winner) == 1 and (standings.place_of(other) == 1) == winners.has(other)
  }
}
