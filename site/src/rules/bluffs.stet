// What lay behind each swap, which comes out once the chute is opened.
import ./board { Event }
import ./chute { Metal }
import ./seating { Rider }

// What a rider knew of the two rings that a swap put within their reach. A ring is `counted` if
// they hadn't seen it, but all the rings that they hadn't seen were alike.
pub type Motive =
  | saw_brass(ring: Int)
  | saw_iron(ring: Int)
  | counted(ring: Int, metal: Metal)
  | blind(ring: Int)

pub fn motive_for(event: Event, rings: [Metal]) -> Motive? {
  claim match result {
    some(:saw_brass(ring)) => ring < event.seen_to and rings.get(ring) == :brass
    some(:saw_iron(ring)) => ring < event.seen_to and rings.get(ring) == :iron
    some(:counted(ring, metal)) =>
      event.seen_to <= ring and rings.get(ring) == metal and not is_mixed(unseen_at(event, rings))
    some(:blind(ring)) => event.seen_to <= ring < rings.size and is_mixed(unseen_at(event, rings))
    none => true
  }

  // It's about the ring that the swap was for, unless brass was seen just behind that.
  claim if event.deed is :swapped(_, _, to) {
    match result {
      some(:saw_brass(ring)) => event.front + to <= ring <= event.front + to + 1
      some(:saw_iron(ring) | :counted(ring, _) | :blind(ring)) => ring == event.front + to
      none => event.front + to >= rings.size
    }
  } else {
    result is none
  }

  // The review calls a swap a bluff just when it gets its rider caught.
  claim (result is some(:saw_iron(_))) == is_bluff(event, rings)

  :swapped(_, _, to) = event.deed else return none
  in_line = event.front + to
  if in_line >= rings.size { return none }
  for ring in in_line..min(in_line + 2, event.seen_to) {
    invariant ring == in_line or rings[in_line] == :iron

    if rings[ring] == :brass { return :saw_brass(ring) }
  }

  if in_line < event.seen_to { return :saw_iron(in_line) }
  if is_mixed(unseen_at(event, rings)) {
    :blind(in_line)
  } else {
    :counted(in_line, rings[in_line])
  }
}

// The rings still in the chute that the event's rider hadn't peeked at.
fn unseen_at(event: Event, rings: [Metal]) -> [Metal] { rings[max(event.front, event.seen_to)..] }

fn is_mixed(rings: [Metal]) -> Bool { rings.has(:brass) and rings.has(:iron) }

// This has README.md's words, and doesn't go by `motive_for`, so that a slip in that shows.
pub spec fn is_bluff(event: Event, rings: [Metal]) -> Bool {
  :swapped(_, _, to) = event.deed else return false
  in_line = event.front + to
  saw_iron = in_line < event.seen_to and rings.get(in_line) == :iron
  saw_brass_next = in_line + 1 < event.seen_to and rings.get(in_line + 1) == :brass
  saw_iron and not saw_brass_next
}

// `rings` is the opened chute.
pub fn bluffers(events: [Event], rings: [Metal]) -> List<Rider> {
  require events.all(event => 0 <= event.front <= rings.size and event.seen_to <= rings.size)
  claim never panics
  claim every rider: Rider {
    result.has(rider) == events.any(event => event.rider == rider and is_bluff(event, rings))
  }

  Rider.all.filter(rider => {
    events.any(event => event.rider == rider and motive_for(event, rings) is some(:saw_iron(_)))
  })
}
