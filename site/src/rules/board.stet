// The part of a ride that everyone can see. Nothing here knows what's still in the chute.
import json { Json }
import ./chute { Metal, brass_count, count_brass, ring_count }
import ./seating { Horse, Rider, Seating, Side, neighbor }

pub const lap_count = 12
pub const starting_iron = 4
pub const peek_price = 2
pub const swap_price = 2
pub const peek_depth = 6

// On each lap, all four riders have a turn to trade, and then all four pass the dispenser.
pub const turns_per_lap = 8

pub type Phase = trading | passing
pub type Move = peek | swap(Side) | stay | take_one | take_two | let_go
pub Move is Json

// What came of a move.
pub type Deed =
  | peeked
  | swapped(other: Rider, from: Horse, to: Horse)
  | stayed
  | took(List<Metal>)
  | fumbled
  | let_go

// Rings are known by their places in the load, from 0. Before the deed, `front` was the next ring
// out, and the rider had peeked at the rings from there up to `seen_to`, if that's further.
pub data Event { rider: Rider, deed: Deed, lap: Int, phase: Phase, front: Int, seen_to: Int }

pub fn Event.wins_prize(self) -> Bool { @deed is :took(rings) and rings.has(:brass) }

pub spec fn rings_in(event: Event) -> [Metal] {
  if event.deed is :took(rings) { rings } else { [] }
}

pub type Iron = Int where it >= 0
pub type Reach = Int where 0 <= it <= ring_count

// Only half of the iron is carried over, so no run of rides could pile up more than this.
pub const most_iron_brought = 2 * 4 * starting_iron + ring_count

// All that riders bring to a ride: their iron, indexed by rider, and who was caught bluffing in the
// ride before. The defaults are a single ride's.
pub data Start { iron: [Iron; 4] = [starting_iron; 4], caught: List<Rider> = [] }
  where iron.sum() <= most_iron_brought

// `iron` and `seen_to` are indexed by rider. `winners` says who took each brass ring.
pub type Board {
  pub readonly start: Start,
  pub readonly seating: Seating,
  pub readonly turn: Size = 0,
  pub readonly dispensed: List<Metal> = [],
  pub readonly winners: List<Rider> = [],
  pub readonly events: List<Event> = [],
  iron: [Iron; 4],
  iron_spent_on_peeks: Int = 0,
  seen_to: [Reach; 4] = [0; 4],
}
  // Each brass ring wins one prize, and no iron ring is made or lost.
  claim @winners.size == count_brass(@dispensed)
  claim @iron.sum() + @iron_spent_on_peeks == @start.iron.sum() + @dispensed.size - @winners.size
  // The events tell of every ring that has left, in order, and of every peek and every turn.
  claim @dispensed == @events.flat_map(rings_in)
  claim every event in @events {
    0 <= event.front <= @dispensed.size and event.seen_to <= ring_count
  }
  claim @iron_spent_on_peeks == peek_price * @events.count(event => event.deed is :peeked)
  claim @turn == @events.count(event => event.deed is not :peeked)

pub fn Board.new(seating: Seating, start: Start = Start {}) -> Board {
  Board { start: copy start, seating, iron: start.iron }
}

pub fn Board.iron_of(self, rider: Rider) -> Iron { @iron[Int(rider)] }

pub fn Board.seen_by(self, rider: Rider) -> Reach { @seen_to[Int(rider)] }

pub fn Board.front(self) -> Size { @dispensed.size }

pub fn Board.rings_left(self) -> Int { ring_count - @dispensed.size }

pub fn Board.brass_left(self) -> Int { brass_count - @winners.size }

pub fn Board.lap(self) -> Size { @turn / turns_per_lap }

pub fn Board.phase(self) -> Phase {
  if @turn % turns_per_lap < 4 { :trading } else { :passing }
}

pub fn Board.is_over(self) -> Bool { @brass_left() <= 0 or @lap() >= lap_count }

// The next horse to pass the dispenser.
pub fn Board.next_horse(self) -> Horse {
  if @phase() == :trading { 0 } else { @turn % 4 }
}

// Who gets the ring at this depth in the chute on this lap, if everyone takes one.
pub fn Board.in_line_for(self, depth: Int) -> Rider? { @seating.riders.get(@next_horse() + depth) }

// Whoever trades last can't be answered, so the order of trading moves round by one each lap.
pub fn Board.traders(self) -> List<Rider> { List.filled_by(4, i => Rider.all[(@lap() + i) % 4]) }

pub fn Board.mover(self) -> Rider {
  match @phase() {
    :trading => @traders()[@turn % 4]
    :passing => @seating.riders[@next_horse()]
  }
}

// Where a peek ends, if it's made while `front` is the next ring out.
pub fn peek_end(front: Size) -> Reach { min(front + peek_depth, ring_count) }

pub fn Board.allows(self, move: Move) -> Bool {
  if @is_over() { return false }
  rider = @mover()
  match move {
    :peek => @iron_of(rider) >= peek_price and @seen_by(rider) < peek_end(@front())
    :swap(_) => @phase() == :trading and @iron_of(rider) >= swap_price
    :stay => @phase() == :trading
    :take_one => @phase() == :passing and @rings_left() >= 1
    :take_two => @phase() == :passing and @rings_left() >= 2
    :let_go => @phase() == :passing
  }
}

// A peek is the one move that doesn't end a turn.
pub fn Board.peek(edit self) {
  proved require @allows(:peek)

  rider = @mover()
  @events.push(@event_for(:peeked))
  @iron[Int(rider)] -= peek_price
  @iron_spent_on_peeks += peek_price
  @seen_to[Int(rider)] = peek_end(@dispensed.size)
}

// The price goes to the rider who is unseated.
pub fn Board.swap(edit self, side: Side) {
  proved require @allows(:swap(side))

  rider = @mover()
  from = @seating.horse_of(rider)
  to = neighbor(from, side)
  other = @seating.riders[to]
  @end_turn(:swapped(other, from, to))
  @iron[Int(rider)] -= swap_price
  @iron[Int(other)] += swap_price
  @seating.swap(from, to)
}

pub fn Board.collect(edit self, rings: [Metal]) {
  rider = @mover()
  brass = count_brass(rings)
  @events.push(@event_for(:took(rings)))
  @turn += 1
  @dispensed.extend(rings)
  @winners.grow_by(brass, rider)
  @iron[Int(rider)] += rings.size - brass
}

pub fn Board.stay(edit self) { @end_turn(:stayed) }

pub fn Board.fumble(edit self) { @end_turn(:fumbled) }

pub fn Board.let_go(edit self) { @end_turn(:let_go) }

// Ends a turn on which no ring was taken.
fn Board.end_turn(edit self, take deed: Deed) {
  proved require deed is not :peeked | :took(_)

  @events.push(@event_for(deed))
  @turn += 1
}

fn Board.event_for(self, take deed: Deed) -> Event {
  rider = @mover()
  Event { rider, deed, lap: @lap(), phase: @phase(), front: @front(), seen_to: @seen_by(rider) }
}
