// Who is ahead of whom. A ride and an evening are both ranked here, each by its own scores.
import ./seating { Rider }

pub data Score { points: Int, iron: Int }

// Iron only breaks a tie.
fn Score.beats(self, other: Score) -> Bool { (@points, @iron) > (other.points, other.iron) }

// `scores` is indexed by rider.
pub data Standings { scores: List<Score> } where scores.size == Rider.all.size

pub fn Standings.score(self, rider: Rider) -> Score { @scores[Int(rider)] }

// Counts from 1. Riders who are level on both points and iron share a place.
pub fn Standings.place_of(self, rider: Rider) -> Int {
  1 + Rider.all.count(other => @score(other).beats(@score(rider)))
}

// Nobody wins without points.
pub fn Standings.champions(self) -> List<Rider> {
  claim every rider: Rider {
    result.has(rider)
      == (@score(rider).points > 0
        and every other: Rider { not @score(other).beats(@score(rider)) })
  }

  Rider.all.filter(rider => @score(rider).points > 0 and @place_of(rider) == 1)
}
