// The ride that's being played, and its evening if it has one. They're saved after every move.
import storage
import ./minds/rivals { beliefs }
import ./pacing
import ./progress { Progress }
import ./record
import ./rules/board { Move }
import ./rules/booking { Booking }
import ./rules/evening { Evening }
import ./rules/ticket { Ticket, highest_ticket }
import ./save { Saved }

live saved = storage.slot("brass-ring-ride", Saved {}, on.outside_change: follow_other_tab())

// This first value only stands in until `open_saved`.
var current = Progress.beginning(Booking { ticket: 1, is_evening: false })

pub live number = @current.ticket
pub live moves = @current.moves
pub live evening = @current.evening
pub live your_booking = @current.booking()
pub live next_start = @current.next_start()
pub live is_underway = @current.is_underway()
pub live is_save_unreadable = @saved.is_unreadable

// The page is drawn from your view, so it can't show more than you know.
pub live yours = @current.your_view()
pub live your_guesses = beliefs(@yours)

pub live has_ended = @current.board().is_over() and not pacing.is_showing_move

pub live is_your_turn =
  not pacing.is_showing_move and not @current.board().is_over() and @current.board().mover() == :you

// `practice` searches the record, so it goes by values that few moves change.
live settled_practice = @current.practice
live rides_finished = @current.rides_finished()
pub live practice = record.practice_now(@settled_practice, @evening, @rides_finished)
pub live losses_if_left = record.losses_if_left(@current, @practice)

pub fn would_be_practice(next: Evening) -> Bool { record.would_be_practice(next, @current) }

pub fn random_ticket() -> Ticket { 1 + Random.below(highest_ticket) }

pub fn make_move(move: Move) {
  if @is_your_turn and @current.board().allows(move) { play_on(move, 0s) }
}

// Leaves what you're on, at whatever that costs in your record.
pub fn start(booking: Booking) {
  record.count_leaving(@current, @losses_if_left)
  fresh = beginning(booking)
  @saved.set(Saved.from(fresh))
  take_up(fresh, 0s)
}

// For when the save can't be read, and so is left alone until you move.
pub fn start_without_saving(booking: Booking) { take_up(beginning(booking), 0s) }

pub fn next_ride() {
  next = @evening?.next(@moves) else return
  shown = copy @saved.value
  moved_on = Saved.before_ride(next, @practice.evening)

  // If another tab has got there first, this one only catches up.
  @saved.change(it => if it == shown { it = copy moved_on })
  resume(0s)
}

pub fn open_saved() { resume(pacing.arrival_time) }

fn follow_other_tab() { resume(pacing.handover_time) }

// A saved ride or evening that breaks the rules, or has lost its ticket, starts again from its
// beginning.
fn resume(delay: Duration) {
  progress = @saved.value.load() else beginning(@saved.value.booking()
    else Booking { ticket: random_ticket(), is_evening: false })

  // A new ticket is yours at once. But a ride that can't be read may be a newer version's, so only
  // a move replaces that.
  if @saved.value.ticket is none and not @saved.is_unreadable { @saved.set(Saved.from(progress)) }
  take_up(progress, delay)
}

fn beginning(booking: Booking) -> Progress {
  var fresh = Progress.beginning(booking)
  fresh.practice = record.practice_now(fresh.practice, fresh.evening, 0)
  fresh
}

fn take_up(take progress: Progress, delay: Duration) {
  @current = progress
  pacing.skip_to(@current.board())
  play_on(none, delay)
}

// Plays your move, if there is one, and then the rivals' until it's your turn.
action play_on(your_move: Move?, delay: Duration) {
  restart if running

  if your_move is some(move) and @current.move_you(move) {
    save_and_record()
    await pacing.show_last_move(@current.board())
  }

  await sleep(delay)
  while @current.move_a_rival() {
    save_and_record()
    await pacing.show_last_move(@current.board())
  }
}

// Another tab may be about to make the same last move. It has to hear of the move before it hears
// of the record, or it would take this finish for practice.
fn save_and_record() {
  settle_practice()
  @saved.set(Saved.from(@current))
  record.count_finish(@current)
}

// What is practice is saved with each move, since the record can't tell it afterward.
fn settle_practice() {
  @current.practice.ride = record.ends_practice_ride(@current)
  @current.practice = @practice
}
