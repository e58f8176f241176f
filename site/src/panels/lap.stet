// Signs in the corners of the stage: the lap and the order of its turns, and an evening's ride.
import ../rules/board { Board, lap_count }
import ../rules/evening { Evening, rides_per_evening }
import ../rules/seating { Rider }
import ../scene/figures { Portrait }
import ../words { names }

pub view LapSign(board: Board, evening: Evening?, is_practice_evening: Bool) {
  live is_trading = board.phase() == :trading
  live order: List<Rider> = if @is_trading { board.traders() } else { board.seating.riders[..] }

  <div class="lap-sign">
    <p>
      <strong>"Lap {board.lap() + 1} of {lap_count}"</strong> if @is_trading {
        " Trades"
      } else {
        " Passes"
      }
    </p>
    <div class="order" role="img" aria-label="In this order: {names(@order)}">
      for place, rider in @order key place {
        <span class.done={place < board.turn % 4}><Portrait rider={rider}/></span>
      }
    </div>
  </div>
  if evening is some(current) {
    <p class="lap-sign which-ride">
      if is_practice_evening { "Practice evening " }
      <strong>"Ride {current.earlier.size + 1} of {rides_per_evening}"</strong>
    </p>
  }
}
