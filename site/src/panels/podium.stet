// The result, which is shown over the carousel once it has stopped.
import ../game
import ../record
import ../rules/board { Board }
import ../rules/booking { Booking }
import ../rules/evening { Evening }
import ../rules/prizes { Prize, prizes_of, ride_standings }
import ../rules/seating { Rider }
import ../rules/standings { Score, Standings }
import ../scene/figures { Portrait }
import ../scene/toys { Toy }
import ../words { last_ride_verdict, verdict }

// What the stage shows. `last_ride` is a smaller line, under an evening's headline.
data Billing { headline: Text, last_ride: Text? = none, standings: Standings, shows_prizes: Bool }

// After its last ride, the stage is the evening's.
fn billing_for(board: Board, evening: Evening?) -> Billing {
  ride = ride_standings(board)
  if evening is some(whole) and whole.is_last_ride() {
    Billing {
      headline: verdict(whole.champions(board), :evening),
      last_ride: last_ride_verdict(ride.champions()),
      standings: whole.standings(board),
      shows_prizes: false,
    }
  } else {
    Billing { headline: verdict(ride.champions(), :ride), standings: ride, shows_prizes: true }
  }
}

pub view Podium(board: Board) {
  live billing = billing_for(board, game.evening)
  live standings = @billing.standings

  <section class="podium" aria-label="The result">
    <h2 tabindex="-1" autofocus>{@billing.headline}</h2>
    if @billing.last_ride is some(line) { <p class="last-ride">{line}</p> }
    if board.brass_left() > 0 {
      <p>"The music stopped with {board.brass_left()} brass still in the chute."</p>
    }
    if game.practice.ride {
      <p class="practice">"This ride was practice: its ticket had already counted."</p>
    }
    <ol>
      for rider in Rider.all.sorted_by(one => @standings.place_of(one)) {
        <Step
          rider={rider}
          place={@standings.place_of(rider)}
          score={@standings.score(rider)}
          prizes={if @billing.shows_prizes { prizes_of(board, rider) } else { [] }}
        />
      }
    </ol>
    <div class="row">
      <Onward/>
      <div>
        if record.rides > 0 {
          <p class="record">
            "You've won {record.wins} of {record.rides.with_noun("ride", "rides")}."
          </p>
        }
        if record.evenings > 0 {
          <p class="record">
            "You've won {record.evening_wins} of {record.evenings.with_noun("evening", "evenings")}."
          </p>
        }
      </div>
    </div>
  </section>
}

view Step(rider: Rider, place: Int, score: Score, prizes: List<Prize>) {
  <li class="rider-{rider.name}">
    <div class="toys">
      for prize in prizes { <Toy prize={prize}/> }
    </div>
    <Portrait rider={rider}/>
    <div class="step" style.height="{9 - place}em">
      <strong>{rider.label}</strong>
      <span>"{score.points} points"</span>
      <small>"{score.iron} iron"</small>
    </div>
  </li>
}

view Onward() {
  fn start_another(is_evening: Bool) {
    game.start(Booking { ticket: game.random_ticket(), is_evening })
  }

  match game.evening {
    none => <button class="primary" on.click={start_another(false)}>"Ride again"</button>
    some(evening) if evening.is_last_ride() => <button
      class="primary"
      on.click={start_another(true)}
    >
      "Another evening"
    </button>
    some(_) => <button class="primary" on.click={game.next_ride()}>"Next ride"</button>
  }
}
