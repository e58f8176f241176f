// Looking back on a finished ride, with nothing hidden.
import ../rules/board { Event, Move, Start }
import ../rules/chute { Metal }
import ../rules/seating { Rider }
import ../rules/ticket { Ticket, a_broken_ride_stays_broken, replay }
import ./rivals { beliefs }

// `chances` start at the front of the chute, and the rider had seen the first `seen` of those
// rings.
pub data Mind { key rider: Rider, chances: List<F64>, seen: Int }

pub data Hindsight { rings: List<Metal>, front: Int, latest: Event?, minds: List<Mind> }

// How things stood after the first `step` moves. It's none until the ride is over.
pub fn look_back(ticket: Ticket, moves: [Move], step: Int, start: Start = Start {}) -> Hindsight? {
  claim (result is not none)
    == (0 <= step <= moves.size
      and replay(ticket, moves, start: start) is some(whole)
      and whole.board.is_over())
  claim if result is some(moment) {
    replay(ticket, moves, start: start) is some(finished)
      and finished.opened_chute() == moment.rings
  }

  claim if result is some(moment) {
    replay(ticket, moves[..step], start: start) is some(then)
      and moment.front == then.board.front()
      and moment.latest == then.board.events.last()
  }

  // Each rider is shown with what they believed at the time.
  claim if result is some(moment) {
    replay(ticket, moves[..step], start: start) is some(then)
      and moment.minds.size == 4
      and every rider: Rider {
        mind = moment.minds[Int(rider)]
        view = then.view_for(rider)
        mind.rider == rider
          and mind.seen == view.peeked.size
          and identical(mind.chances, beliefs(view))
      }
  }

  if not 0 <= step <= moves.size { return none }
  rings = try (try replay(ticket, moves, start: start)).opened_chute()
  proof a_broken_ride_stays_broken(ticket, start, moves, step)
  earlier = try replay(ticket, moves[..step], start: start)
  minds = Rider.all.map(rider => {
    view = earlier.view_for(rider)
    Mind { rider, chances: beliefs(view), seen: view.peeked.size }
  })

  Hindsight { rings, front: earlier.board.front(), latest: earlier.board.events.last(), minds }
}

expect look_back(3, [:peek, :stay], 1) is none
