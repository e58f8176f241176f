// After the ride: the true chute, and what each rider believed about it, move by move.
import icons { Icon }
import ../game
import ../minds/hindsight { Hindsight, Mind, look_back }
import ../rules/bluffs { motive_for }
import ../rules/board { Event }
import ../rules/chute { ring_count }
import ../scene/figures { Portrait }
import ../words { narrate, percent }
import ./tips { TipRow, tab_index }

pub view Review(events: List<Event>) {
  // The first swap is where the guesses begin to get interesting.
  var step: Int = 1 + (events.find_where(entry => entry.deed is :swapped(_, _, _)) else 0)
  live moment = look_back(game.number, game.moves, @step, start: game.yours.board.start)

  <section class="panel review" aria-label="What everyone was thinking">
    <header>
      <h2>"What everyone was thinking"</h2>
      <small>
        "A taller bar is a stronger guess at brass. Underlined rings had been peeked at."
      </small>
    </header>
    if @moment is some(moment) {
      <Truth moment={moment}/>
      for mind in moment.minds { <Beliefs mind={mind} front={moment.front}/> }
      <p class="caption" role="status">{caption(moment)}</p>
    }
    <div class="scrubber">
      <button
        class="icon ghost"
        aria-label="Earlier move"
        aria-disabled={@step == 0}
        on.click={@step = max(@step - 1, 0)}
      >
        <Icon name={icons.chevron_left}/>
      </button>
      <input type="range" aria-label="Move" min="0" max={events.size} value={edit @step}/>
      <button
        class="icon ghost"
        aria-label="Later move"
        aria-disabled={@step == events.size}
        on.click={@step = min(@step + 1, events.size)}
      >
        <Icon name={icons.chevron_right}/>
      </button>
    </div>
  </section>
}

view Truth(moment: Hindsight) {
  <div class="truth">
    for place, metal in moment.rings key place {
      <svg
        class={metal.name}
        class.gone={place < moment.front}
        viewBox="-14 -14 28 28"
        role="img"
        aria-label="Ring {place + 1}: {metal.name}"
      >
        <circle r="10.5"/>
        <text y="3.5">"{place + 1}"</text>
      </svg>
    }
  </div>
}

view Beliefs(mind: Mind, front: Int) {
  live row = TipRow { name: "guess-{mind.rider.name}", size: mind.chances.size }

  <div class="mind rider-{mind.rider.name}">
    <Portrait rider={mind.rider}/>
    <svg
      viewBox="0 0 {ring_count * 10} 118"
      preserveAspectRatio="none"
      role="group"
      aria-label="Guesses: {mind.rider.label}"
    >
      for depth, chance in mind.chances key front + depth {
        label = "Ring {front + depth + 1}: {percent(chance)}"
        <g
          transform="translate({(front + depth) * 10 + 1} 0)"
          role="img"
          aria-label={label}
          data-tip={label}
          id={@row.id_at(depth)}
          tabindex={tab_index(depth)}
          on.keydown={@row.move_focus(depth, event)}
        >
          <rect class="well" width="8" height="100"/>
          <rect
            class="bar"
            width="8"
            y={(100.0 - 100.0 * chance).round()}
            height={(100.0 * chance).round()}
          />
          if depth < mind.seen { <rect class="seen" x="-1" y="109" width="10" height="8"/> }
        </g>
      }
    </svg>
  </div>
}

fn caption(moment: Hindsight) -> Text {
  latest = moment.latest else return "Before the first move."
  motive = match motive_for(latest, moment.rings) {
    some(:saw_brass(ring)) => " {latest.rider.label} had seen that ring {ring + 1} was brass."
    some(:saw_iron(ring)) => " Yet the peek had shown that ring {ring + 1} was iron!"
    some(:counted(ring, metal)) => " The count had shown that ring {ring + 1} was {metal.name}."
    some(:blind(ring)) => " That was a guess, with ring {ring + 1} unseen."
    none => ""
  }

  "Lap {latest.lap + 1}: {narrate(latest)}{motive}"
}
