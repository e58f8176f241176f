// The ride that's being played, and its evening if it has one. They're saved after every move.
import storage
import ./address
import ./minds/rivals { beliefs }
import ./progress { Progress }
import ./record
import ./rules/board { Move }
import ./rules/booking { Booking }
import ./rules/evening { Evening }
import ./rules/outcomes { is_evening_underway, is_underway }
import ./rules/ticket { Ticket }
import ./save { Saved }
import ./scene/layout { resting_spin }
import ./scene/motion

// How long a tab waits to hear more from another tab before it moves the rivals itself.
const handover_time = 5s

live saved = storage.slot("brass-ring-ride", Saved {}, on.outside_change: follow_other_tab())

var current = Progress.beginning(Booking { ticket: 1, is_evening: false })
var is_playing_out = false

// A link that's waiting at the booth, since it came while a ride or an evening was underway.
pub var waiting_link: Booking? = none

pub live number = @current.ticket
pub live moves = @current.moves
pub live evening = @current.evening
pub live your_booking = @current.booking()
pub live next_start = @current.next_start()

// The page is drawn from your view, so it can't show more than you know.
pub live yours = @current.your_view()
pub live your_guesses = beliefs(@yours)

pub live has_ended = @current.board().is_over() and not @is_playing_out

pub live is_your_turn =
  not @is_playing_out and not @current.board().is_over() and @current.board().mover() == :you

pub live practice = record.practice_in(@current)
pub live losses_if_left = record.losses_if_left(@current)

pub fn would_be_practice(next: Evening) -> Bool { record.would_be_practice(next, @current) }

task open {
  // The rivals give you a moment to get your bearings.
  resume(1s)
  open_link(address.find_link() else return)

  // While the save can't be read, only the link can bring you back after a reload.
  await until not @saved.is_unreadable
  address.clear()
}

// Only the booth lets you leave what's underway, since it warns of what that costs.
fn open_link(link: Booking) {
  if is_underway(@current.board())
      or (@evening is some(whole) and is_evening_underway(whole, @current.board())) {
    @waiting_link = link
  } else if @saved.is_unreadable {
    // That save is left alone until you move.
    take_up(beginning(link), 0s)
  } else {
    start(link)
  }
}

pub fn forget_link() { @waiting_link = none }

pub fn make_move(move: Move) {
  if @is_your_turn and @current.board().allows(move) { play_on(move, 0s) }
}

pub fn random_ticket() -> Ticket { 1 + Random.below(99_999) }

pub fn start(booking: Booking) {
  record.count_leaving(@current)
  fresh = beginning(booking)
  @saved.set(Saved.from(fresh))
  take_up(fresh, 0s)
}

fn beginning(booking: Booking) -> Progress {
  var fresh = Progress.beginning(booking)
  record.settle_practice(edit fresh)
  fresh
}

pub fn next_ride() {
  next = @evening?.next(@moves) else return
  shown = copy @saved.value
  moved_on = Saved.before_ride(next, @practice.evening)

  // If another tab has got there first, this one only catches up.
  @saved.change(it => if it == shown { it = copy moved_on })
  resume(0s)
}

fn follow_other_tab() { resume(handover_time) }

// A saved ride or evening that breaks the rules, or has lost its ticket, starts again from its
// beginning.
fn resume(delay: Duration) {
  found = copy @saved.value
  progress = found.load()
    else beginning(found.booking() else Booking { ticket: random_ticket(), is_evening: false })

  // A new ticket is yours at once. But a ride that can't be read may be a newer version's, so only
  // a move replaces that.
  if found.ticket is none and not @saved.is_unreadable { @saved.set(Saved.from(progress)) }
  take_up(progress, delay)
}

fn take_up(take progress: Progress, delay: Duration) {
  @current = progress
  @is_playing_out = false
  motion.rest_at(resting_spin(@current.board()))
  play_on(none, delay)
}

// Plays your move, if there is one, and then the rivals' until it's your turn.
action play_on(your_move: Move?, delay: Duration) {
  restart if running

  if your_move is some(move) and @current.move_you(move) { await play_out() }
  await sleep(delay)
  while @current.move_a_rival() { await play_out() }
}

// Saves the move that has just been made, and shows it on the carousel.
fn play_out() {
  record.settle_practice(edit @current)

  // Another tab may be about to make the same last move. It has to hear of the move before it hears
  // of the record, or it would take this finish for practice.
  @saved.set(Saved.from(@current))
  record.count_finish(@current)

  @is_playing_out = true
  await motion.act_out(@current.board().events.last() else panic("every move is recorded"))
  await motion.turn_to(resting_spin(@current.board()))
  @is_playing_out = false
}
