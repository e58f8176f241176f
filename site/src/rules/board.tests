fn after_trading() -> Board {
  var board = Board(Seating())
  for _ in 0..4 { board.stay() }
  board
}

test "trading moves round each lap, and passes follow the horses" {
  var board = Board(Seating()), movers = List<Rider>()
  board.swap(:ahead)
  for _ in 1..12 {
    movers.push(board.mover())
    if board.phase() == :trading { board.stay() } else { board.let_go() }
  }

  expect movers[..3] == [:mabel, :otto, :vesper]
  expect movers[3..7] == [:vesper, :mabel, :otto, :you]
  expect movers[7..] == [:mabel, :otto, :vesper, :you]
}

test "a swap pays the rider who is unseated" {
  var board = Board(Seating())
  board.swap(:behind)
  expect board.seating.riders == [:mabel, :you, :otto, :vesper]
  expect board.iron == [2, 6, 4, 4]
}

test "a peek costs two rings, keeps the turn, and isn't sold twice" {
  var board = Board(Seating())
  board.peek()
  expect board.iron == [2, 4, 4, 4] and board.seen_to == [6, 0, 0, 0]
  expect board.mover() == :you and not board.allows(:peek)
}

test "a rider with no iron can't buy anything" {
  var board = Board(Seating())
  board.peek()
  board.swap(:behind)
  for _ in 0..3 { board.stay() }
  board.collect([:iron])
  for _ in 0..3 { board.let_go() }
  for _ in 0..3 { board.stay() }
  expect board.mover() == :you and board.allows(:stay)
  expect not board.allows(:peek) and not board.allows(:swap(:ahead))
}

test "iron goes in the pocket, and brass wins a prize" {
  var board = after_trading()
  board.collect([:iron, :brass])
  board.collect([:brass, :brass])
  expect board.iron == [5, 4, 4, 4] and board.winners == [:you, :mabel, :mabel]
  expect board.rings_left() == 26 and board.brass_left() == 2
}

test "the music stops after twelve laps, even if nobody takes a ring" {
  var board = Board(Seating())
  while not board.is_over() {
    if board.allows(:stay) { board.stay() } else { board.let_go() }
  }

  expect board.events.size == 96 and not board.allows(:stay)
}
