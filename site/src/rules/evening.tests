import ./samples { scripted_ride }

fn board_after(evening: Evening, moves: [Move]) -> Board {
  (replay(evening.ticket(), moves, start: evening.start) else panic("the moves are allowed")).board
}

fn move_on(evening: Evening, opening: List<Move> = [], pass: Move = :take_one) -> Evening {
  moves = scripted_ride(evening.ticket(), opening: opening, pass: pass)
  evening.next(moves) else panic("the ride is over, and isn't the last")
}

// An evening at its end, with its last board.
fn scripted_evening(ticket: Ticket, pass: Move = :take_one) -> (Evening, Board) {
  evening = move_on(move_on(Evening(ticket), pass: pass), pass: pass)
  (evening, board_after(evening, scripted_ride(evening.ticket(), pass: pass)))
}

fn iron_on(board: Board) -> List<Int> { Rider.all.map(rider => board.iron_of(rider)) }

test "half of your iron comes along, and the points add up" {
  second = move_on(Evening(11))
  expect second.ticket() == 12 and second.start == Start { iron: [9, 9, 9, 9] }
  expect iron_on(board_after(second, scripted_ride(12))) == [14, 13, 10, 13]
  (third, board) = scripted_evening(11)
  expect third.ticket() == 13 and third.start == Start { iron: [11, 10, 9, 10] }
  expect Rider.all.map(rider => third.points_of(board, rider))
    == [[9, 0, 2], [3, 4, 8], [2, 13, 0], [3, 0, 7]]
}

test "the most points win, then the most iron, and riders who are still level share the win" {
  (ticket, totals, places, winners) = each(
    (99_999, [12, 10, 12, 17], [2, 4, 2, 1], [Rider.vesper][..]),
    (11, [11, 15, 15, 10], [3, 2, 1, 4], [Rider.otto][..]),
    (22, [14, 11, 12, 14], [1, 4, 3, 1], [Rider.you, Rider.vesper][..]),
  )
  (evening, board) = scripted_evening(ticket)
  expect Rider.all.map(rider => evening.total(board, rider)) == totals
  expect Rider.all.map(rider => evening.standings(board).place_of(rider)) == places
  expect evening.champions(board) == winners
}

test "nobody wins without a prize, or before the end" {
  (evening, board) = scripted_evening(11, pass: :let_go)
  expect evening.is_over(board) and evening.champions(board).is_empty()
  expect Evening(11).champions(board_after(Evening(11), scripted_ride(11))).is_empty()
}

test "an earlier ride's prize can win an evening whose last ride has none" {
  evening = move_on(move_on(Evening(11)), pass: :let_go)
  expect evening.champions(board_after(evening, scripted_ride(13, pass: :let_go))) == [:you]
}

expect Evening(99_999).tickets() == [99_999, 1, 2]
expect Evening(99_998).tickets() == [99_998, 99_999, 1]

test "you're caught if you swap for a ring that you saw was iron, with no brass behind it" {
  (opening, is_caught) = each(
    ([Move.peek, Move.swap(:ahead)][..], true),
    ([Move.peek, Move.swap(:behind)][..], false),
    ([Move.swap(:ahead)][..], false),
  )
  start = move_on(Evening(11), opening: opening).start
  expect start.caught == if is_caught { [Rider.you][..] } else { [] }
  expect not is_caught or start.iron[0] == 7
}

test "a bluffer is caught for one ride, unless she bluffs again" {
  bluff: List<Move> = [:stay, :stay, :stay, :peek, :swap(:behind)]
  second = move_on(Evening(11), opening: bluff)
  expect second.start == Start { iron: [10, 9, 9, 7], caught: [:vesper] }
  expect move_on(second).start.caught.is_empty()
  again: List<Move> = [:stay, :stay, :stay, :peek, :swap(:behind)]
  expect move_on(second, opening: again).start.caught == [:vesper]
}

test "an evening moves on only from a finished ride, and only twice" {
  rides = [scripted_ride(11), scripted_ride(12), scripted_ride(13)]
  expect replay_evening(11, rides[..2]) == scripted_evening(11).0
  expect replay_evening(11, rides) is none
  expect replay_evening(11, [rides[0][..rides[0].size - 1]]) is none
  expect replay_evening(11, [rides[0] + [:stay]]) is none
}
