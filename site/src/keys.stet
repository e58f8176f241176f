// The keyboard's shortcuts for your moves.
import widgets/shortcuts { Command }
import ./rules/board { Move }

pub const commands: List<Command<Move>> = [
  Command { id: :peek, label: "Peek", keys: "p" },
  Command { id: :swap(:ahead), label: "Swap with the rider ahead", keys: "a" },
  Command { id: :stay, label: "Stay put", keys: "s" },
  Command { id: :swap(:behind), label: "Swap with the rider behind", keys: "d" },
  Command { id: :take_one, label: "Take one", keys: "1" },
  Command { id: :take_two, label: "Take two", keys: "2" },
  Command { id: :let_go, label: "Let it go by", keys: "0" },
]
