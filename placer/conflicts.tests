import random
import ./contest { Entrant, Rank }
import ./samples { bid }

test "the conflicts say of every two bids just whether they meet" (seed: u32) {
  var rng = random.new(seed)
  contest = Contest.new(List.filled_by(3, _ => {
    bids = List.filled_by(rng.below(80), at => bid(rng.below(500), has_leader: at > 5))
    Entrant { rank: Rank {}, bids }
  }))

  for feature, blocks in conflicts_in(contest) {
    for number, own in contest.entrants[feature].bids {
      for other, entrant in contest.entrants {
        meets = entrant.bids.map(it => other != feature and it.label.meets(own.label))
        conflict = blocks[number / 64].first_where(it => it.feature == other) else {
          expect not meets.has(true)
          continue
        }

        expect List.filled_by(meets.size, at => (conflict.taken_by(at) & bit(number)) != 0) == meets
        expect conflict.is_hemmed_by(number) == meets.first_items(6).has(true)
      }
    }
  }
}

test "a block has the bits of the bids that come before a number" {
  expect [0, 1, 2].map(block => bits_before(67, block)) == [u64.max_value(), 7, 0]
  expect [0, 1].map(block => bits_before(64, block)) == [u64.max_value(), 0]
}
