// Everything that has happened in the open, newest first.
import ../rules/board { Event }
import ../words { narrate }
import ./help { Primer }

pub view Journal(events: List<Event>) {
  <section class="panel journal">
    if events.is_empty() {
      <h2>"Step right up"</h2>
      <Primer/>
    } else {
      <h2>"What everyone saw"</h2>
      <ol tabindex="0" aria-label="Moves so far">
        for age, entry in events.reversed() key events.size - age {
          <li
            class="rider-{entry.rider.name}"
            class.quiet={entry.deed is :stayed}
            class.brass={entry.wins_prize()}
          >
            <span>{narrate(entry)}</span>
            <small>"lap {entry.lap + 1}"</small>
          </li>
        }
      </ol>
    }
  </section>
}
