// How long the riders have to wait before the next move.
import ./rules/board { Board }
import ./scene/layout { resting_spin }
import ./scene/motion

// As the page opens, the rivals give you a moment to get your bearings.
pub const arrival_time = 1s

// How long a tab waits to hear more from another tab before it moves the rivals itself.
pub const handover_time = 5s

// Nobody moves while the last move is still being shown.
pub var is_showing_move = false

// Acts the move out on the carousel, and turns that to the next rider.
pub fn show_last_move(board: Board) {
  @is_showing_move = true
  await motion.act_out(board.events.last() else panic("every move is recorded"))
  await motion.turn_to(resting_spin(board))
  @is_showing_move = false
}

// Puts the carousel straight where `board` has it, with nothing acted out.
pub fn skip_to(board: Board) {
  @is_showing_move = false
  motion.rest_at(resting_spin(board))
}
