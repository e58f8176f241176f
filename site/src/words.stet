// Puts the game into sentences. People count rings and horses from 1.
import ./minds/certainty { known_metal }
import ./rules/board { Event, peek_end }
import ./rules/seating { Rider }

pub fn names(riders: [Rider]) -> Text { riders.map(rider => rider.label).join(", ") }

fn joined(riders: [Rider]) -> Text { riders.map(rider => rider.label).join(" and ") }

pub type Contest = ride | evening

pub fn verdict(winners: [Rider], contest: Contest) -> Text {
  match winners {
    [] => "Nobody won a thing"
    [:you] => "You win the {contest.name}!"
    [rival] => "{rival.label} wins the {contest.name}"
    else => "{joined(winners)} share the {if contest == :ride { "win" } else { "evening" }}"
  }
}

// This goes under the evening's verdict, so it always says that it's about the ride.
pub fn last_ride_verdict(winners: [Rider]) -> Text {
  if winners.size == 1 { verdict(winners, :ride) } else { "{verdict(winners, :ride)} in this ride" }
}

pub fn catches(caught: [Rider]) -> Text {
  match caught {
    [] => "Nobody bluffed in this ride."
    [rival] if rival != :you => "{rival.label} was caught bluffing."
    else => "{joined(caught)} were caught bluffing."
  }
}

// Only a certainty is shown as 0% or 100%.
pub fn percent(chance: F64) -> Text {
  match known_metal(chance) {
    some(:iron) => "0%"
    some(:brass) => "100%"
    none => "{(chance * 100.0).round().to_int_clamped(1, 99)}%"
  }
}

// The rings that a peek shows, if it's made while `front` is the next ring out.
pub fn rings_in_peek(front: Size) -> Text {
  (first, last_seen) = (front + 1, peek_end(front))
  if first == last_seen { "ring {first}" } else { "rings {first}–{last_seen}" }
}

pub fn narrate(event: Event) -> Text {
  deed = match event.deed {
    :peeked => "peeked at {rings_in_peek(event.front)}."
    :swapped(:you, _, to) => "swapped with you, for horse {to + 1}."
    :swapped(other, _, to) => "swapped with {other.label}, for horse {to + 1}."
    :stayed => "stayed put."
    :took([:iron]) => "took an iron ring."
    :took([:brass]) => "took a brass ring!"
    :took([:iron, :iron]) => "took two iron rings."
    :took([:brass, :brass]) => "took two brass rings!"
    :took(rings) => "took {rings[0].name}, then {rings[1].name}!"
    :fumbled => "reached for two and fumbled."
    :let_go => "let it go by."
  }

  "{event.rider.label} {deed}"
}

expect percent(0.001) == "1%" and percent(0.999) == "99%" and percent(1.0 / 6.0) == "17%"
expect percent(0.0) == "0%" and percent(1.0) == "100%"
expect verdict([:you, :otto], :ride) == "You and Otto share the win"
expect last_ride_verdict([:you, :otto]) == "You and Otto share the win in this ride"
expect last_ride_verdict([]) == "Nobody won a thing in this ride"
expect catches([:you, :vesper]) == "You and Vesper were caught bluffing."
