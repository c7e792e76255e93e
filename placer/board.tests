import ./samples { entrant }

test "an undone move leaves the board as it was, and only a kept one counts as a move" {
  contest = Contest.new([entrant(1, [0], [50])])
  var board = Board.new(contest)
  for (number, is_kept) in [(0, true), (1, false)] {
    board.lift(0)
    board.place(0, number)
    expect board.is_touched(0) and board.has_needless_leader() == (number == 1)

    if is_kept { board.keep_move() } else { board.undo_move() }
    expect not board.is_touched(0) and board.wish(0) == Wish { choice: 0, made_at: 1 }
    expect board.take_moved().has(0) == is_kept
  }
}
