// The motive for a swap to the third horse, in a chute where only ring `brass` is brass.
fn motive(front: Int, seen_to: Int, brass: Int) -> Motive? {
  rings = List.filled_by(30, ring => if ring == brass { Metal.brass } else { Metal.iron })
  swap = Event { rider: :otto, deed: :swapped(:you, 1, 2), lap: 3, phase: :trading, front, seen_to }
  motive_for(swap, rings)
}

test motive {
  10, 12, 12 => some(:blind(12))
  10, 13, 12 => some(:saw_brass(12))
  10, 13, 13 => some(:saw_iron(12))
  10, 14, 13 => some(:saw_brass(13))
  10, 16, 14 => some(:saw_iron(12))
  27, 30, 27 => some(:saw_iron(29))
  28, 30, 29 => none
}
