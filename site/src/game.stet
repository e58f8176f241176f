// The ride that's being played. It's saved after every move.
import json { Json }
import storage
import ./minds/rivals { beliefs }
import ./minds/turns { play_for_rival, play_for_you }
import ./record
import ./rules/board { Move }
import ./rules/outcomes { is_underway }
import ./rules/prizes { champions }
import ./rules/ticket { Ticket, fresh_ride, replay }
import ./scene/layout { resting_spin }
import ./scene/motion

// How long a tab waits to hear more from another tab before it moves the rivals itself.
const handover_time = 5s

// `is_practice` says that the ride was finished after its ticket had already counted.
data Saved { ticket: Ticket? = none, moves: List<Move> = [], is_practice: Bool = false }
Saved is Json

live saved = storage.slot("brass-ring-ride", Saved {}, on.outside_change: follow_other_tab())

pub var number: Ticket = 1
pub var moves: List<Move> = []
pub var is_practice = false
var ride = fresh_ride(1)
var is_playing_out = false

// The page is drawn from your view, so it can't show more than you know.
pub live yours = @ride.view_for(:you)
pub live your_guesses = beliefs(@yours)

pub live has_ended = @ride.board.is_over() and not @is_playing_out

pub live is_your_turn =
  not @is_playing_out and not @ride.board.is_over() and @ride.board.mover() == :you

// The booth warns of this, and `start` acts on it.
pub live leaving_is_a_loss = is_underway(@ride.board) and not record.has(@number)

// The rivals give you a moment to get your bearings.
task open { resume(@saved.value, 1s) }

pub fn make_move(move: Move) {
  if @is_your_turn and @ride.board.allows(move) { play_on(move, 0s) }
}

pub fn random_ticket() -> Ticket { 1 + Random.below(99_999) }

pub fn start(ticket: Ticket) {
  if @leaving_is_a_loss { record.add(@number, false) }
  fresh = Saved { ticket }
  @saved.set(fresh)
  resume(fresh, 0s)
}

fn follow_other_tab() { resume(@saved.value, handover_time) }

// A saved ride that breaks the rules, or has lost its ticket, starts again from its beginning.
fn resume(from: Saved, delay: Duration) {
  @number = from.ticket else random_ticket()
  replayed = if from.ticket is none { none } else { replay(@number, from.moves) }
  @moves = if replayed is none { [] } else { from.moves }
  @is_practice = from.is_practice
  @ride = replayed else fresh_ride(@number)

  // A new ticket is yours at once. But a ride that can't be read may be a newer version's, so only
  // a move replaces that.
  if from.ticket is none and not @saved.is_unreadable { save() }
  @is_playing_out = false
  motion.rest_at(resting_spin(@ride.board))
  play_on(none, delay)
}

fn save() {
  @saved.set(Saved { ticket: @number, moves: @moves, is_practice: @is_practice })
}

// Plays your move, if there is one, and then the rivals' until it's your turn.
action play_on(your_move: Move?, delay: Duration) {
  restart if running

  if your_move is some(move) and play_for_you(@number, edit @ride, move) { await play_out(move) }
  await sleep(delay)
  while play_for_rival(@number, edit @ride) is some(move) { await play_out(move) }
}

// Saves the move that has just been made, and shows it on the carousel.
fn play_out(move: Move) {
  @moves.push(move)
  @is_practice = @ride.board.is_over() and record.has(@number)

  // Another tab may be about to make the same last move. It has to hear of the move before it hears
  // of the record, or it would take this finish for practice.
  save()
  if @ride.board.is_over() { record.add(@number, champions(@ride.board).has(:you)) }

  @is_playing_out = true
  await motion.act_out(@ride.board.events.last() else panic("every move is recorded"))
  await motion.turn_to(resting_spin(@ride.board))
  @is_playing_out = false
}
