// The ride that's being played, and its evening if it has one. They're saved after every move.
import json { Json }
import storage
import ./address
import ./minds/rivals { beliefs }
import ./minds/turns { play_for_rival, play_for_you }
import ./record
import ./rules/board { Move, Start }
import ./rules/booking { Booking }
import ./rules/evening { Evening, replay_evening, start_after }
import ./rules/outcomes { is_evening_underway, is_underway }
import ./rules/prizes { champions }
import ./rules/ticket { Ticket, fresh_ride, replay }
import ./scene/layout { resting_spin }
import ./scene/motion

// How long a tab waits to hear more from another tab before it moves the rivals itself.
const handover_time = 5s

// `earlier` has the moves of each ride before the one in play.
data SavedEvening { first_ticket: Ticket, earlier: List<List<Move>>, is_practice: Bool }

// `is_practice` says that the ride was finished after its ticket had already counted.
data Saved {
  ticket: Ticket? = none,
  moves: List<Move> = [],
  is_practice: Bool = false,
  evening: SavedEvening? = none,
}

Saved is Json

live saved = storage.slot("brass-ring-ride", Saved {}, on.outside_change: follow_other_tab())

pub var number: Ticket = 1
pub var moves: List<Move> = []
pub var is_practice = false
pub var evening: Evening? = none
var was_practice_evening = false
var ride = fresh_ride(1)
var is_playing_out = false

// A link that's waiting at the booth, since it came while a ride or an evening was underway.
pub var waiting_link: Booking? = none

// The page is drawn from your view, so it can't show more than you know.
pub live yours = @ride.view_for(:you)
pub live your_guesses = beliefs(@yours)

pub live your_booking = Booking {
  ticket: @evening?.first_ticket else @number,
  is_evening: @evening is not none,
}

pub live has_ended = @ride.board.is_over() and not @is_playing_out

// The iron that riders will carry over, and who was caught. It's none until the ride is over.
pub live next_start = start_after(@ride)

pub live is_your_turn =
  not @is_playing_out and not @ride.board.is_over() and @ride.board.mover() == :you

// An evening that began as one that counts can still be spoiled, as when an old save is put back.
pub live is_practice_evening = @evening is some(current)
  and (@was_practice_evening
    or @is_practice
    or record.spoils(current, current.rides_finished(@ride.board)))

// The booth warns of these two, and `start` acts on them.
pub live leaving_is_a_loss = is_underway(@ride.board) and not record.has(@number)

pub live leaving_loses_evening = @evening is some(current)
  and is_evening_underway(current, @ride.board)
  and not @is_practice_evening

// Whether an evening would be practice, once you had left this ride for it.
pub fn would_be_practice(next: Evening) -> Bool {
  record.spoils(next, 0) or (@leaving_is_a_loss and next.tickets().has(@number))
}

task open {
  // The rivals give you a moment to get your bearings.
  resume(@saved.value, 1s)
  open_link(address.find_link() else return)

  // While the save can't be read, only the link can bring you back after a reload.
  await until not @saved.is_unreadable
  address.clear()
}

// Only the booth lets you leave what's underway, since it warns of what that costs.
fn open_link(link: Booking) {
  if is_underway(@ride.board)
      or (@evening is some(current) and is_evening_underway(current, @ride.board)) {
    @waiting_link = link
  } else if @saved.is_unreadable {
    // That save is left alone until you move.
    resume(beginning(link), 0s)
  } else {
    start(link)
  }
}

pub fn forget_link() { @waiting_link = none }

pub fn make_move(move: Move) {
  if @is_your_turn and @ride.board.allows(move) { play_on(move, 0s) }
}

pub fn random_ticket() -> Ticket { 1 + Random.below(99_999) }

pub fn start(booking: Booking) {
  // The evening goes first, since counting its ride as left would spoil it.
  if @leaving_loses_evening and @evening is some(left) { record.add_evening(left, false) }
  if @leaving_is_a_loss { record.add(@number, false) }
  fresh = beginning(booking)
  @saved.set(fresh)
  resume(fresh, 0s)
}

fn beginning(booking: Booking) -> Saved {
  ticket = booking.ticket
  if not booking.is_evening { return Saved { ticket } }
  Saved { ticket, evening: to_save(Evening(ticket), record.spoils(Evening(ticket), 0)) }
}

pub fn next_ride() {
  next = @evening?.next(@moves) else return
  shown = copy @saved.value
  moved_on = Saved { ticket: next.ticket(), evening: to_save(next, @is_practice_evening) }

  // If another tab has got there first, this one only catches up.
  @saved.change(it => if it == shown { it = copy moved_on })
  resume(@saved.value, 0s)
}

fn follow_other_tab() { resume(@saved.value, handover_time) }

// A saved ride or evening that breaks the rules, or has lost its ticket, starts again from its
// beginning.
fn resume(from: Saved, delay: Duration) {
  if not load(from) {
    ticket = from.evening?.first_ticket else from.ticket else random_ticket()
    booking = Booking { ticket, is_evening: from.evening is not none }
    if not load(beginning(booking)) { panic("a beginning breaks no rule") }
  }

  // A new ticket is yours at once. But a ride that can't be read may be a newer version's, so only
  // a move replaces that.
  if from.ticket is none and not @saved.is_unreadable { save() }
  @is_playing_out = false
  motion.rest_at(resting_spin(@ride.board))
  play_on(none, delay)
}

// Returns false, and changes nothing, if the save is damaged.
fn load(from: Saved) -> Bool {
  ticket = from.ticket else return false
  var reached: Evening? = none
  if from.evening is some(kept) {
    reached = replay_evening(kept.first_ticket, kept.earlier)
    if reached?.ticket() != ticket { return false }
  }

  @ride = replay(ticket, from.moves, start: reached?.start else Start {}) else return false
  @evening = reached
  @number = ticket
  @moves = from.moves
  @is_practice = from.is_practice
  @was_practice_evening = from.evening?.is_practice else false
  true
}

fn save() {
  @saved.set(Saved {
    ticket: @number,
    moves: @moves,
    is_practice: @is_practice,
    evening: @evening.map(current => to_save(current, @was_practice_evening)),
  })
}

fn to_save(current: Evening, as_practice: Bool) -> SavedEvening {
  SavedEvening {
    first_ticket: current.first_ticket,
    earlier: current.earlier.map(past => past.moves),
    is_practice: as_practice,
  }
}

// Plays your move, if there is one, and then the rivals' until it's your turn.
action play_on(your_move: Move?, delay: Duration) {
  restart if running

  if your_move is some(move) and play_for_you(@number, edit @ride, move) { await play_out(move) }
  await sleep(delay)
  while play_for_rival(@number, edit @ride) is some(move) { await play_out(move) }
}

// Saves the move that has just been made, and shows it on the carousel.
fn play_out(move: Move) {
  @moves.push(move)
  @is_practice = @ride.board.is_over() and record.has(@number)
  @was_practice_evening = @is_practice_evening

  // Another tab may be about to make the same last move. It has to hear of the move before it hears
  // of the record, or it would take this finish for practice.
  save()
  if @ride.board.is_over() { record.add(@number, champions(@ride.board).has(:you)) }
  if @evening is some(current) and current.is_over(@ride.board) and not @is_practice_evening {
    record.add_evening(current, current.champions(@ride.board).has(:you))
  }

  @is_playing_out = true
  await motion.act_out(@ride.board.events.last() else panic("every move is recorded"))
  await motion.turn_to(resting_spin(@ride.board))
  @is_playing_out = false
}
