// The buttons for your moves, each of which says what you can expect of it.
import icons { Icon }
import ../game
import ../minds/certainty { known_metal, peek_teaches_nothing }
import ../rules/board { Board, Move, peek_end, peek_price, swap_price }
import ../rules/seating { Horse, Side, neighbor }
import ../words { narrate, percent, rings_in_peek }

pub view Controls() {
  live board = game.yours.board
  live moves: List<Move> = match @board.phase() {
    :trading => [:peek, :swap(:ahead), :stay, :swap(:behind)]
    :passing => [:peek, :take_one, :take_two, :let_go]
  }

  <section class="panel controls" class.ready={game.is_your_turn} aria-label="Your moves">
    <h2 class="prompt" aria-live="polite">{prompt(@board, game.is_your_turn)}</h2>
    <div class="moves">
      // The buttons stay in place and are never truly disabled, so they keep the keyboard's focus.
      for place, move in @moves key place {
        <button
          class="plain move"
          aria-label={title(@board, move)}
          aria-describedby="outlook-{place}"
          aria-disabled={not (game.is_your_turn and @board.allows(move))}
          on.click={game.make_move(move)}
        >
          <strong><MoveIcon move={move}/>{title(@board, move)}</strong>
          <small id="outlook-{place}">{outlook(@board, game.your_guesses, move)}</small>
        </button>
      }
    </div>
  </section>
}

view MoveIcon(move: Move) {
  match move {
    :peek => <Icon name={icons.eye}/>
    :swap(_) => <Icon name={icons.arrow_left_right}/>
    :stay => <Icon name={icons.anchor}/>
    :take_one => <Icon name={icons.circle}/>
    :take_two => <Icon name={icons.blend}/>
    :let_go => <Icon name={icons.wind}/>
  }
}

fn prompt(board: Board, is_your_turn: Bool) -> Text {
  latest = board.events.last()
    else return "You're first. Try a peek, then pick the horse that will meet the brass."
  if not is_your_turn { return narrate(latest) }
  purse = "You have {board.iron_of(:you)} iron."
  match board.phase() {
    :trading => "Your trade. {purse} Which horse will meet the brass?"
    :passing => "Your pass. {purse} Ring {board.front() + 1} is in reach."
  }
}

fn horse_beside(board: Board, side: Side) -> Horse { neighbor(board.seating.horse_of(:you), side) }

fn title(board: Board, move: Move) -> Text {
  match move {
    :peek => "Peek"
    :swap(side) => "Swap with {board.seating.riders[horse_beside(board, side)].label}"
    :stay => "Stay put"
    :take_one => "Take one"
    :take_two => "Take two"
    :let_go => "Let it go by"
  }
}

fn outlook(board: Board, chances: [F64], move: Move) -> Text {
  if board.is_over() or board.mover() != :you { return "" }
  if not board.allows(move) { return refusal(board, move) }
  match move {
    :peek if peek_teaches_nothing(board, chances) =>
      "You know {rings_in_peek(board.front())}. Costs {peek_price} iron, and only good for a bluff."
    :peek => "Pay {peek_price} iron to see up to ring {peek_end(board.front())}, then choose."
    :swap(side) => "Pay {swap_price} iron for {prospect(board, chances, horse_beside(board, side))}"
    :stay => "Keep {prospect(board, chances, board.seating.horse_of(:you))}"
    :take_one if known_metal(chances[0]) is some(metal) => "A sure catch, and it's {metal.name}."
    :take_one => "A sure catch, and {percent(chances[0])} brass."
    :take_two => "The second is {ring_words(chances[1])}. Half the time you get neither."
    :let_go => "Leave this ring where it is."
  }
}

fn prospect(board: Board, chances: [F64], horse: Horse) -> Text {
  chance = chances.get(horse) else return "horse {horse + 1}, with no ring in line."
  "horse {horse + 1}, in line for ring {board.front() + horse + 1}: {ring_words(chance)}."
}

fn ring_words(chance: F64) -> Text {
  if known_metal(chance) is some(metal) { metal.name } else { "{percent(chance)} brass" }
}

fn refusal(board: Board, move: Move) -> Text {
  match move {
    :peek if board.seen_by(:you) >= peek_end(board.front()) => "You've seen as far as a peek goes."
    :peek => "Costs {peek_price} iron, and you have {board.iron_of(:you)}."
    :swap(_) => "Costs {swap_price} iron, and you have {board.iron_of(:you)}."
    else => "Only one ring is left."
  }
}
