// The front of the chute, as you know it.
import ../minds/certainty { known_metal }
import ../minds/guesses { riders_eyeing }
import ../rules/board { Board }
import ../rules/seating { Rider }
import ../scene/figures { Portrait }
import ../words { names, percent }
import ./tips { TipRow, tab_index }

const rings_shown = 10

pub view Rings(board: Board, chances: List<F64>) {
  live row = TipRow { name: "slot", size: min(chances.size, rings_shown) }

  <section class="panel" aria-label="The chute">
    <header>
      <h2 class="count">
        "{board.rings_left().with_noun("ring", "rings")} left, {board.brass_left()} brass"
      </h2>
      <p class="legend">
        <span>"Faces: in line if all take one"</span>
        <span>"%: your guess at brass"</span>
        <span><i class="dot"></i>" has seen it"</span>
        <span><i class="tell">"!"</i>" seems to want it"</span>
      </p>
    </header>
    <ol class="chute">
      for depth in 0..@row.size key board.front() + depth {
        <Slot board={board} row={@row} depth={depth} chance={chances[depth]}/>
      }
    </ol>
  </section>
}

view Slot(board: Board, row: TipRow, depth: Size, chance: F64) {
  live ring = board.front() + depth
  live watchers = Rider.all.filter(rider => board.seen_by(rider) > @ring)
  live eager = riders_eyeing(board, @ring)
  live description = describe(@ring, chance, board.in_line_for(depth), @watchers, @eager)

  <li
    class="slot"
    style.translate="{depth * 100}%"
    data-ring={@ring + 1}
    data-tip={@description}
    aria-label={@description}
    id={row.id_at(depth)}
    tabindex={tab_index(depth)}
    on.keydown={row.move_focus(depth, event)}
  >
    <div class="in-line">
      if board.in_line_for(depth) is some(rider) { <Portrait rider={rider}/> }
    </div>
    <Ring chance={chance}/>
    <div class="tells">
      for rider in @eager { <i class="tell rider-{rider.name}">"!"</i> }
    </div>
    <div class="watchers">
      <span>"{@ring + 1}"</span>
      for rider in @watchers { <i class="dot rider-{rider.name}"></i> }
    </div>
  </li>
}

// A ring that's in doubt is brass for as much of the way round as it's likely to be brass.
view Ring(chance: F64) {
  <svg class="ring" viewBox="-30 -30 60 60" aria-hidden="true">
    if known_metal(chance) is some(metal) {
      <circle class={metal.name} r="23"/>
      <path class="shine" d="M -21 -10 A 23 23 0 0 1 -4 -23"/>
      <text class="metal" y="4">{metal.name}</text>
    } else {
      <circle class="unknown" r="23"/>
      <circle
        class="share"
        r="23"
        pathLength="1"
        stroke-dasharray="{chance.to_fixed(3)} 1"
        transform="rotate(-90)"
      />
      <text y="5">{percent(chance)}</text>
    }
  </svg>
}

fn describe(ring: Int, chance: F64, in_line: Rider?, watchers: [Rider], eager: [Rider]) -> Text {
  var text = "Ring {ring + 1}: {percent(chance)} brass."
  if in_line is some(rider) { text.add(" In line: {rider.label}.") }
  if not watchers.is_empty() { text.add(" Seen by: {names(watchers)}.") }
  if not eager.is_empty() { text.add(" Wanted by: {names(eager)}.") }
  text
}
