// The result, which is shown over the carousel once it has stopped.
import ../game
import ../record
import ../rules/board { Board }
import ../rules/booking { Booking }
import ../rules/prizes { Prize, Score, champions, place_of, prizes_of, score_of }
import ../rules/seating { Rider }
import ../scene/figures { Portrait }
import ../scene/toys { Toy }
import ../words { last_ride_verdict, verdict }

pub view Podium(board: Board) {
  // After its last ride, the stage is the evening's.
  live whole_evening = if game.evening is some(evening) and evening.is_last_ride() {
    some(evening)
  } else {
    none
  }

  live headline = match @whole_evening {
    some(evening) => verdict(evening.champions(board), :evening)
    none => verdict(champions(board), :ride)
  }

  <section class="podium" aria-label="The result">
    <h2 tabindex="-1" autofocus>{@headline}</h2>
    if @whole_evening is not none {
      <p class="last-ride">{last_ride_verdict(champions(board))}</p>
    }
    if board.brass_left() > 0 {
      <p>"The music stopped with {board.brass_left()} brass still in the chute."</p>
    }
    if game.practice.ride {
      <p class="practice">"This ride was practice: its ticket had already counted."</p>
    }
    <ol>
      if @whole_evening is some(evening) {
        for rider in Rider.all.sorted_by(one => evening.place_of(board, one)) {
          <Step
            rider={rider}
            place={evening.place_of(board, rider)}
            score={evening.score(board, rider)}
          />
        }
      } else {
        for rider in Rider.all.sorted_by(one => place_of(board, one)) {
          <Step
            rider={rider}
            place={place_of(board, rider)}
            score={score_of(board, rider)}
            prizes={prizes_of(board, rider)}
          />
        }
      }
    </ol>
    <div class="row">
      <Onward/>
      <div>
        if record.rides > 0 {
          <p class="record">
            "You've won {record.wins} of {record.rides.with_noun("ride", "rides")}."
          </p>
        }
        if record.evenings > 0 {
          <p class="record">
            "You've won {record.evening_wins} of {record.evenings.with_noun("evening", "evenings")}."
          </p>
        }
      </div>
    </div>
  </section>
}

view Step(rider: Rider, place: Int, score: Score, prizes: List<Prize> = []) {
  <li class="rider-{rider.name}">
    <div class="toys">
      for prize in prizes { <Toy prize={prize}/> }
    </div>
    <Portrait rider={rider}/>
    <div class="step" style.height="{9 - place}em">
      <strong>{rider.label}</strong>
      <span>"{score.points} points"</span>
      <small>"{score.iron} iron"</small>
    </div>
  </li>
}

view Onward() {
  fn start_another(is_evening: Bool) {
    game.start(Booking { ticket: game.random_ticket(), is_evening })
  }

  match game.evening {
    none => <button class="primary" on.click={start_another(false)}>"Ride again"</button>
    some(evening) if evening.is_last_ride() => <button
      class="primary"
      on.click={start_another(true)}
    >
      "Another evening"
    </button>
    some(_) => <button class="primary" on.click={game.next_ride()}>"Next ride"</button>
  }
}
