import random
import ./contest { Entrant, Rank }
import ./samples { bid, entrant }

test "the conflicts say of every two bids just whether they meet" (seed: u32) {
  var rng = random.new(seed)
  contest = Contest.new(List.filled_by(3, _ => {
    bids = List.filled_by(rng.below(80), at => bid(rng.below(500), has_leader: at > 5))
    Entrant { rank: Rank {}, bids }
  }))

  conflicts = Conflicts.new(contest)
  for feature, bidder in contest.entrants {
    for number, own in bidder.bids {
      for other, rival in contest.entrants {
        meets = rival.bids.map(it => other != feature and it.label.meets(own.label))
        conflict = conflicts.around(feature, number).first_where(it => it.feature == other) else {
          expect not meets.has(true)
          continue
        }

        expect List.filled_by(meets.size, at => conflict.takes(number, at)) == meets
        expect conflict.is_hemmed_by(number) == meets.first_items(6).has(true)
      }
    }
  }
}

test "free and taken bids are found beyond the first 64" {
  // The second entrant is on all of the first's bids but 70, 71 and 140, and the third is on 70.
  places = List.filled_by(150, at => if at == 70 { 50 } else if at is 71 | 140 { 90 } else { 0 })
  conflicts = Conflicts.new(Contest.new([entrant(1, places), entrant(1, [5]), entrant(1, [55])]))
  choices: List<Choice> = [none, 0, 0]

  expect conflicts.some_free_bids(0, 150, choices) == [71, 140]
  expect conflicts.are_all_taken(0, 71, choices, _ => true)
  expect not conflicts.are_all_taken(0, 71, choices, other => other == 1)
  expect conflicts.least_taken_bid(0, 72, 150, choices, _ => true) == 140
  expect conflicts.least_taken_bid(0, 0, 71, choices, other => other == 2) == 70
  expect conflicts.least_taken_bid(0, 0, 71, choices, _ => false) is none
}

test "a block has the bits of the bids that come before a number" {
  expect [0, 1, 2].map(block => bits_before(67, block)) == [u64.max_value(), 7, 0]
  expect [0, 1].map(block => bits_before(64, block)) == [u64.max_value(), 0]
}
