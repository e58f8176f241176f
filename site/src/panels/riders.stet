// The prize shelf, and the queue of riders with what each of them holds.
import ../rules/board { Board }
import ../rules/evening { Evening }
import ../rules/prizes { Prize, prizes_of, score_of }
import ../rules/seating { Rider }
import ../scene/figures { Portrait }
import ../scene/toys { Toy }
import ./tips { TipRow, tab_index }

table reputation(rider: Rider) -> Str {
  :you    => "New at the fair"
  :mabel  => "Loves a peek"
  :otto   => "Bold and gullible"
  :vesper => "Known to bluff"
}

pub view Shelf(board: Board) {
  live row = TipRow { name: "prize", size: Prize.all.size }

  <ol class="panel shelf" aria-label="Prizes, in the order that brass wins them">
    for place, prize in Prize.all key place {
      winner = board.winners.get(place)
      <li
        class.next={place == board.winners.size and not board.is_over()}
        class.won={winner is not none}
        data-tip={prize.label}
        id={@row.id_at(place)}
        tabindex={tab_index(place)}
        on.keydown={@row.move_focus(place, event)}
      >
        <span class="picture"><Toy prize={prize}/></span>
        if winner is some(rider) {
          <small class="rider-{rider.name}">{rider.label}</small>
        } else {
          <small>"{prize.points} pts"</small>
        }
      </li>
    }
  </ol>
}

// The rows stay in one order and are moved by style, so that a swap can be seen to happen.
pub view Queue(board: Board, evening: Evening?, active: Rider?) {
  <ul class="queue" aria-label="Riders">
    for rider in Rider.all {
      horse = board.seating.horse_of(rider)
      score = score_of(board, rider)
      <li class="rider-{rider.name}" class.active={active == rider} style.top="{25 * horse}%">
        <span class="horse"><span class="sr-only">"Horse "</span><b>"{horse + 1}"</b></span>
        <Portrait rider={rider}/>
        <div class="who">
          <strong>
            {rider.label} for prize in prizes_of(board, rider) { <Toy prize={prize}/> }
          </strong>
          if board.start.caught.has(rider) {
            <small class="exposed">"Caught bluffing"</small>
          } else {
            <small>{reputation(rider)}</small>
          }
        </div>
        <div class="figure iron"><b>"{score.iron}"</b><small>"iron"</small></div>
        <div class="figure points"><b>"{score.points}"</b><small>"points"</small></div>
        if evening is some(current) {
          <div class="figure total">
            <b>"{current.total(board, rider)}"</b><small>"total"</small>
          </div>
        }
      </li>
    }
  </ul>
}
