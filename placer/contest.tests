import ./samples { entrant }

fn Contest.grant(self, choices: [Choice]) -> List<Choice> {
  @settle(choices.map(choice => Wish { choice }))
}

test "the higher rank gets the room, wherever it's listed" {
  expect Contest.new([entrant(1, [0]), entrant(2, [5])]).grant([none, none]) == [none, 0]
  expect Contest.new([entrant(2, [0]), entrant(1, [5])]).grant([none, none]) == [0, none]
}

test "a lower rank takes its next bid if that's free" {
  expect Contest.new([entrant(1, [0, 9, 15, 30]), entrant(2, [5])]).grant([none, none]) == [2, 0]
}

test "only names that rank at least as high are blamed for a loss" {
  contest = Contest.new([entrant(5, [0]), entrant(3, [8]), entrant(1, [16])])
  choices = contest.grant([none, none, none])
  expect choices == [0, none, 0] and contest.winners_over(choices, 1) == [0]
}

test "a wish is granted only if no higher rank needs the room" {
  contest = Contest.new([entrant(1, [30, 0]), entrant(2, [5, 60])])
  expect contest.grant([1, 1]) == [1, 1]
  expect contest.grant([1, none]) == [0, 0]
}

test "a wish for a leader is granted only if no bid without one is free" {
  expect Contest.new([entrant(5, [0], [30, 60]), entrant(9, [5])]).grant([2, 0]) == [2, 0]
  expect Contest.new([entrant(5, [0], [30, 60]), entrant(1, [5])]).grant([2, 0]) == [0, none]
}

test "a leader that nobody wished for is still used before a name is left out" {
  contest = Contest.new([entrant(5, [0], [30]), entrant(9, [5]), entrant(1, [35])])
  expect contest.grant([none, 0, 0]) == [1, 0, none]
}

test "a name may take a leader for an equal, but two can't do so for each other" {
  expect Contest.new([entrant(5, [0], [30]), entrant(5, [5])]).grant([1, 0]) == [1, 0]
  expect Contest.new([entrant(5, [0], [30]), entrant(5, [35], [5])]).grant([1, 1]) == [0, 0]
}

test "a name may take a leader for an equal's, if that was wished for first" {
  contest = Contest.new([entrant(5, [0], [30]), entrant(5, [], [5])])
  expect contest.settle([Wish { choice: 1, made_at: 2 }, Wish { choice: 0, made_at: 1 }]) == [1, 0]
}
