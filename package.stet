stet 56 sha384:658c0ceddce032c2ec93ad0d6c2df790ca35b82e3f3ce2910de0543e517042ed50e513aa28f6096ac7d51be6bb79e9c1

// The sites that the page may load from or send to. It checks each address against this as it runs (stet doc NEEDS, Pages).
limits site
  may connect to self

  // Everything else goes by a rider's `beliefs`, so what's shown is what's acted on.
  only site/src/minds/rivals may use site/src/minds/guesses.guess

  // Every new move goes through turns.stet, whose proof keeps your peeks from the rivals.
  only site/src/minds/turns may use site/src/rules/ticket.play, site/src/minds/rivals.choose

  // Every grip is the one that the ticket decides.
  only site/src/rules/ticket may use site/src/rules/ride.Ride.play, site/src/rules/ride.after

  // A ticket's number gives away its chute, so no panel may turn one into a ride. Only the review
  // and the catching of bluffers may open the chute.
  only site/src/rules/ticket may use site/src/rules/chute.Chute.shuffled, site/src/rules/ride.Ride.new
  only site/src/progress, site/src/minds/hindsight, site/src/rules/evening may use site/src/rules/ticket.fresh_ride, site/src/rules/ticket.replay
  only site/src/game, site/src/save may use site/src/progress.Progress.beginning, site/src/progress.Progress.replayed
  only site/src/game may use site/src/save.stet
  only site/src/game, site/src/rules/evening may use site/src/rules/evening.Evening.next
  only site/src/save, site/src/rules/evening may use site/src/rules/evening.replay_evening
  only site/src/minds/hindsight, site/src/rules/evening may use site/src/rules/ride.Ride.opened_chute
  only site/src/panels/review may use site/src/minds/hindsight.look_back

  // Starting a ride can record a loss. The booth warns of that, a result has none at stake, and a
  // link waits at the booth if it would.
  only site/src/arrival, site/src/panels/booth, site/src/panels/podium may use site/src/game.start
  only site/src/arrival may use site/src/game.open_saved, site/src/game.start_without_saving
  only site/src/game may use site/src/record.count_leaving, site/src/record.count_finish

  // Only the game says when the next move may be made.
  only site/src/game may use site/src/pacing.show_last_move, site/src/pacing.skip_to

ui site/
