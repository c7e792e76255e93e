// Works out which bids meet which, once, so that the annealing needs no geometry.
//
// An entrant's bids are taken in blocks of 64, with a bit for each. On a ridge a name has about a
// hundred bids and dozens of rivals, and this lets it see which bids are free in one pass.

import ./contest { Choice, Contest }
import ./index { Part }

// Another entrant, with the bids of one block that it can take.
pub data Conflict {
  feature: Size,
  by_bid: List<u64>,       // Those that each of its own bids meets.
  by_any_beside: u64 = 0,  // Those that any of its bids with no leader meets.
}

// Returns the block's bids that the other entrant takes by making this choice.
pub fn Conflict.taken_by(self, choice: Choice) -> u64 {
  if choice is some(number) { @by_bid[number] } else { 0 }
}

// Whether a bid keeps the other entrant from some place beside its feature.
pub fn Conflict.is_hemmed_by(self, number: Size) -> Bool { (@by_any_beside & bit(number)) != 0 }

// Returns a bid's bit in its block.
pub fn bit(number: Size) -> u64 { u64(1) << (number % 64) }

// Returns the bits of a block's bids whose numbers are under `end`.
pub fn bits_before(end: Size, block: Size) -> u64 {
  if end / 64 > block { u64.max_value() } else if end / 64 == block { bit(end) - 1 } else { 0 }
}

// Returns the number of the first of these bids of a block.
pub fn first_of(bids: u64, block: Size) -> Choice {
  if bids == 0 { none } else { 64 * block + bids.trailing_zeros() }
}

// One entrant's conflicts as they're found, by block and then by the other entrant.
type Found = List<Map<Size, Conflict>>

// Returns the conflicts of each block of each entrant's bids, in the order of the other entrants.
pub fn conflicts_in(contest: Contest) -> List<List<List<Conflict>>> {
  var found: List<Found> =
    contest.entrants.map(entrant => List.filled_by(entrant.bids.size.ceil_div(64), _ => Map()))

  List.filled_by(contest.entrants.size, feature => {
    for number in 0..contest.entrants[feature].bids.size {
      bid = Part { feature, number }
      for other in contest.later_rivals_of(bid) {
        note(edit found[feature], number, other, contest)
        note(edit found[other.feature], other.number, bid, contest)
      }
    }

    replace(edit found[feature], []).map(block => block.values().sorted_by(it => it.feature))
  })
}

// Notes that another entrant's bid meets the one with this number.
fn note(edit found: Found, number: Size, other: Part, contest: Contest) {
  bids = contest.entrants[other.feature].bids
  edit conflict = found[number / 64].get_or_insert_by(other.feature, () => {
    Conflict { feature: other.feature, by_bid: List.filled(bids.size, u64(0)) }
  })

  conflict.by_bid[other.number] |= bit(number)
  if bids[other.number].is_beside() { conflict.by_any_beside |= bit(number) }
}
