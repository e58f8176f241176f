// A ride is the public board and the hidden chute. The chute is private to this module, so the
// rivals and the page learn about it only through `view_for` and `opened_chute`.
import ./board {
  Board, Deed, Move, Start, lap_count, peek_depth, peek_price, swap_price, turns_per_lap,
}
import ./chute { Chute, Metal, count_brass, ring_count }
import ./seating { Rider, Seating, Side, neighbor }

// How a reach for two rings would turn out. No other move depends on it.
pub type Grip = firm | slips

pub type Ride { chute: Chute, pub readonly board: Board }
  // The rings that riders have taken are the first ones loaded, in the same order.
  claim @board.dispensed == @chute.rings[..@chute.taken]

// All that one rider knows. `peeked` has the rings that they've seen in the chute, from the front.
// Only `view_for` makes one, and no other module can change it.
pub type View {
  pub readonly rider: Rider,
  pub readonly board: Board,
  pub readonly peeked: List<Metal>,
}
  claim @peeked.size == max(@board.seen_by(@rider) - @board.front(), 0)
  // The brass that the rider hasn't seen fits among the rings that they haven't seen.
  claim 0 <= @board.brass_left() - count_brass(@peeked) <= @board.rings_left() - @peeked.size

pub fn Ride.new(take chute: Chute, seating: Seating, start: Start) -> Ride {
  require chute.taken == 0

  Ride { chute, board: Board(seating, start: start) }
}

// Makes a move for the rider whose turn it is. Returns false if the rules don't allow it.
pub fn Ride.play(edit self, move: Move, grip: Grip) -> Bool {
  claim never panics
  claim result == (old @board).allows(move)
  claim if not result { identical(self, old self) }
  claim @chute.rings == old @chute.rings and @board.start == old @board.start
  claim if result { @chute.taken == old @chute.taken + rings_removed(move, grip) }
  claim if result { @board.events.size == old @board.events.size + 1 }
  claim move is :swap(_) or @board.seating == old @board.seating

  // Nobody comes to see further down the chute, except by a peek of their own.
  claim every rider: Rider {
    @board.seen_by(rider) == (old @board).seen_by(rider)
      or (move == :peek and rider == (old @board).mover())
  }

  if not @board.allows(move) { return false }
  match move {
    :peek => @board.peek()
    :swap(side) => @board.swap(side)
    :stay => @board.stay()
    :take_one => @board.collect([@chute.dispense()])
    :take_two if grip == :slips => @board.fumble()
    :take_two => @board.collect([@chute.dispense(), @chute.dispense()])
    :let_go => @board.let_go()
  }

  true
}

spec fn rings_removed(move: Move, grip: Grip) -> Int {
  match (move, grip) {
    (:take_one, _) => 1
    (:take_two, :firm) => 2
    else => 0
  }
}

pub fn Ride.view_for(self, rider: Rider) -> View {
  claim never panics
  claim result.rider == rider and result.board == @board
  claim result.peeked.size == max(@board.seen_by(rider) - @chute.taken, 0)
  claim every depth, ring in result.peeked { ring == @chute.rings[@chute.taken + depth] }

  seen_to = max(@board.seen_by(rider), @chute.taken)
  View { rider, board: @board, peeked: @chute.rings[@chute.taken..seen_to] }
}

// The whole load, which is shown only once the ride is over.
pub fn Ride.opened_chute(self) -> List<Metal>? {
  claim (result is not none) == @board.is_over()
  claim if result is some(rings) { rings == @chute.rings }

  if @board.is_over() { @chute.rings } else { none }
}

// The rings that are still in the chute, from the front. Only a claim can ask for them.
pub spec fn Ride.hidden(self) -> [Metal] { @chute.rings[@chute.taken..] }

// Counting works: the brass that a rider can't account for is in the rings that they haven't seen.
pub proof fn unseen_brass_adds_up(ride: Ride, rider: Rider) {
  spec peeked = ride.view_for(rider).peeked
  claim peeked == ride.hidden()[..peeked.size]
  claim count_brass(ride.hidden()[peeked.size..]) == ride.board.brass_left() - count_brass(peeked)
}

// The rides have the same public board, and differ only in rings that this rider hasn't peeked at.
pub spec fn look_alike(one: Ride, another: Ride, rider: Rider) -> Bool {
  seen = one.board.seen_by(rider)
  identical(one.board, another.board) and one.chute.rings[..seen] == another.chute.rings[..seen]
}

pub proof fn a_view_hides_every_unseen_ring(one: Ride, another: Ride, rider: Rider) {
  require look_alike(one, another, rider)
  claim identical(one.view_for(rider), another.view_for(rider))
}

// Take two rides that look the same to a rider, however their chutes differ. They still look the
// same after someone else has peeked, so nothing of what that peek showed can reach this rider.
pub proof fn a_peek_is_private(one: Ride, another: Ride, rider: Rider, grip: Grip) {
  require identical(one.view_for(rider), another.view_for(rider)) and one.board.mover() != rider
  claim after(one, :peek, grip).view_for(rider) == after(another, :peek, grip).view_for(rider)
}

// Nor can any later move leak it. Two rides go on looking alike to a rider until that rider peeks,
// or someone takes a ring in which they differ.
pub proof fn no_move_leaks_a_ring(one: Ride, another: Ride, rider: Rider, move: Move, grip: Grip) {
  require look_alike(one, another, rider) and (move != :peek or one.board.mover() != rider)

  spec next = after(one, move, grip)
  spec other_next = after(another, move, grip)
  claim if next.board.dispensed == other_next.board.dispensed {
    look_alike(next, other_next, rider)
  }
}

pub proof fn a_peek_is_paid_for(ride: Ride, grip: Grip) {
  require ride.board.allows(:peek)

  spec rider = ride.board.mover()
  spec next = after(ride, :peek, grip)
  claim next.board.iron_of(rider) == ride.board.iron_of(rider) - peek_price
  claim next.view_for(rider).peeked.size == min(peek_depth, ring_count - ride.chute.taken)
}

pub proof fn a_swap_is_paid_for(ride: Ride, side: Side, grip: Grip) {
  require ride.board.allows(:swap(side))

  spec rider = ride.board.mover()
  spec horse = ride.board.seating.horse_of(rider)
  spec other = ride.board.seating.riders[neighbor(horse, side)]
  spec next = after(ride, :swap(side), grip).board
  claim next.seating.riders[neighbor(horse, side)] == rider and next.seating.riders[horse] == other
  claim next.iron_of(rider) == ride.board.iron_of(rider) - swap_price
  claim next.iron_of(other) == ride.board.iron_of(other) + swap_price
  claim every bystander: Rider {
    if bystander != rider and bystander != other {
      next.iron_of(bystander) == ride.board.iron_of(bystander)
        and next.seating.horse_of(bystander) == ride.board.seating.horse_of(bystander)
    }
  }
}

// Only your own peek or swap can cost you iron, and a prize that's been won stays won.
pub proof fn nobody_is_robbed(ride: Ride, move: Move, grip: Grip, rider: Rider) {
  spec board = ride.board
  spec next = after(ride, move, grip).board
  claim next.iron_of(rider) >= board.iron_of(rider)
    or (rider == board.mover() and move is :peek | :swap(_))
  claim every prize, winner in board.winners { next.winners.get(prize) == winner }
}

// These have README.md's numbers, and not the constants, so that a slip in one of those shows.
pub proof fn turns_go_as_advertised(ride: Ride) {
  spec board = ride.board
  spec lap = board.turn / 8
  spec place = board.turn % 8
  claim board.is_over() == (lap >= 12 or not ride.chute.rings[ride.chute.taken..].has(:brass))
  claim if place < 4 {
    board.phase() == :trading and Int(board.mover()) == (lap + place) % 4
  } else {
    board.phase() == :passing and board.mover() == board.seating.riders[place - 4]
  }
}

pub proof fn moves_are_allowed_as_advertised(ride: Ride, side: Side) {
  require not ride.board.is_over()

  spec board = ride.board
  spec is_trading = board.phase() == :trading
  spec can_pay = board.iron_of(board.mover()) >= 2
  spec rings_left = 30 - ride.chute.taken
  claim board.allows(:stay) == is_trading and board.allows(:swap(side)) == (is_trading and can_pay)
  claim board.allows(:take_one) != is_trading and board.allows(:let_go) != is_trading
  claim board.allows(:take_two) == (not is_trading and rings_left >= 2)

  // Nobody is sold a peek at only the rings that they've already peeked at.
  claim board.allows(:peek)
    == (can_pay and ride.view_for(board.mover()).peeked.size < min(6, rings_left))
}

pub proof fn a_fumble_costs_only_the_turn(ride: Ride) {
  spec next = after(ride, :take_two, :slips)
  claim next.chute == ride.chute and next.board.winners == ride.board.winners
  claim every rider: Rider { next.board.iron_of(rider) == ride.board.iron_of(rider) }
}

pub proof fn rings_go_to_the_rider_who_took_them(ride: Ride, move: Move, grip: Grip) {
  require ride.board.allows(move) and rings_removed(move, grip) > 0

  spec rider = ride.board.mover()
  spec next = after(ride, move, grip).board
  spec rings = ride.chute.rings[ride.chute.taken..ride.chute.taken + rings_removed(move, grip)]
  spec brass = rings.count(ring => ring == :brass)
  claim next.winners.size == ride.board.winners.size + brass
  claim every prize, winner in next.winners { winner == (ride.board.winners.get(prize) else rider) }
  claim next.iron_of(rider) == ride.board.iron_of(rider) + rings.size - brass
}

// The rivals, the journal and the review all go by the events. Each move adds one, which says who
// did what, and leaves the earlier ones as they were.
pub proof fn an_event_tells_what_happened(ride: Ride, move: Move, grip: Grip) {
  require ride.board.allows(move)

  spec board = ride.board
  spec events = after(ride, move, grip).board.events
  claim events.size == board.events.size + 1 and events[..board.events.size] == board.events
  claim events.last() is some(event)
    and event.rider == board.mover()
    and event.lap == board.lap()
    and event.phase == board.phase()
    and event.front == ride.chute.taken
    and event.seen_to == board.seen_by(board.mover())
    and is_true_of(event.deed, ride, move, grip)
}

spec fn is_true_of(deed: Deed, ride: Ride, move: Move, grip: Grip) -> Bool {
  (riders, front) = (ride.board.seating.riders, ride.chute.taken)
  match deed {
    :peeked => move == :peek
    :swapped(other, from, to) => move is :swap(side)
      and to == neighbor(from, side)
      and riders[from] == ride.board.mover()
      and riders[to] == other
    :stayed => move == :stay
    :took(rings) =>
      rings.size > 0 and rings == ride.chute.rings[front..front + rings_removed(move, grip)]
    :fumbled => move == :take_two and grip == :slips
    :let_go => move == :let_go
  }
}

// A ride has only so many turns, so together these say that it can't get stuck or go on forever.
pub proof fn a_ride_moves_on(ride: Ride, move: Move, grip: Grip) {
  spec next = after(ride, move, grip).board
  claim ride.board.is_over() or ride.board.allows(:stay) or ride.board.allows(:let_go)
  claim if ride.board.allows(move) { ride.board.turn < lap_count * turns_per_lap }
  claim if ride.board.allows(move) {
    next.turn == ride.board.turn + 1
      or (move == :peek and next.turn == ride.board.turn and not next.allows(:peek))
  }
}

// The ride as a move would leave it. Claims use this, since they can't call `play`.
pub fn after(take ride: Ride, move: Move, grip: Grip) -> Ride {
  _ = ride.play(move, grip)
  ride
}
