// Works out which bids meet which, once, so that the annealing needs no geometry.
//
// An entrant's bids are taken in blocks of 64, with a bit for each. On a ridge a name has about a
// hundred bids and dozens of rivals, and this lets it see which bids are free in one pass.

import ./contest { Choice, Contest }
import ./index { Part }

const block_size = 64

// Another entrant, with the bids of one block that it can take.
pub type Conflict {
  pub readonly feature: Size,
  by_bid: List<u64>,       // Those that each of its own bids meets.
  by_any_beside: u64 = 0,  // Those that any of its bids with no leader meets.
}

// Whether the other entrant takes a bid by making this choice.
pub fn Conflict.takes(self, number: Size, choice: Choice) -> Bool {
  (@taken_by(choice) & bit(number)) != 0
}

// Whether a bid keeps the other entrant from some place beside its feature.
pub fn Conflict.is_hemmed_by(self, number: Size) -> Bool { (@by_any_beside & bit(number)) != 0 }

// Returns the block's bids that the other entrant takes by making this choice.
fn Conflict.taken_by(self, choice: Choice) -> u64 {
  if choice is some(number) { @by_bid[number] } else { 0 }
}

// The conflicts of each block of each entrant's bids, in the order of the other entrants.
pub type Conflicts { blocks: List<List<List<Conflict>>> }

// One entrant's conflicts as they're found, by block and then by the other entrant.
type Found = List<Map<Size, Conflict>>

pub fn Conflicts.new(contest: Contest) -> Conflicts {
  var found: List<Found> = contest.entrants.map(entrant => {
    List.filled_by(entrant.bids.size.ceil_div(block_size), _ => Map())
  })

  blocks = List.filled_by(contest.entrants.size, feature => {
    for number in 0..contest.entrants[feature].bids.size {
      bid = Part { feature, number }
      for other in contest.later_rivals_of(bid) {
        note(edit found[feature], number, other, contest)
        note(edit found[other.feature], other.number, bid, contest)
      }
    }

    replace(edit found[feature], []).map(block => block.values().sorted_by(it => it.feature))
  })

  Conflicts { blocks }
}

// Notes that another entrant's bid meets the one with this number.
fn note(edit found: Found, number: Size, other: Part, contest: Contest) {
  bids = contest.entrants[other.feature].bids
  edit conflict = found[number / block_size].get_or_insert_by(other.feature, () => {
    Conflict { feature: other.feature, by_bid: List.filled(bids.size, u64(0)) }
  })

  conflict.by_bid[other.number] |= bit(number)
  if bids[other.number].is_beside() { conflict.by_any_beside |= bit(number) }
}

// Returns the conflicts to ask about one bid. Every entrant that can take it is among them.
pub fn Conflicts.around(self, feature: Size, number: Size) -> [Conflict] {
  @blocks[feature][number / block_size]
}

// Adds every entrant that can take one of this one's bids.
pub fn Conflicts.add_rivals(self, feature: Size, edit rivals: Set<Size>) {
  for block in @blocks[feature] {
    for conflict in block { rivals.add(conflict.feature) }
  }
}

// Returns the entrants that are on one of this one's bids, or have no place and could be. Some may
// be listed twice.
pub fn Conflicts.contenders(self, feature: Size, choices: [Choice]) -> List<Size> {
  var found = List<Size>()
  for block in @blocks[feature] {
    for conflict in block {
      choice = choices[conflict.feature]
      if choice is none or conflict.taken_by(choice) != 0 { found.push(conflict.feature) }
    }
  }

  found
}

// Returns a few of the free bids whose numbers are under `end`, in order. They're the first of each
// block, so the very first is always among them.
pub fn Conflicts.some_free_bids(self, feature: Size, end: Size, choices: [Choice]) -> List<Size> {
  var found = List<Size>()
  for block in 0..end.ceil_div(block_size) {
    free = bits_before(end, block) & ~@taken(feature, block, choices, _ => true)
    if first_of(free, block) is some(number) { found.push(number) }
  }

  found
}

// Whether each bid whose number is under `end` is taken by an entrant that counts.
pub fn Conflicts.are_all_taken(
  self,
  feature: Size,
  end: Size,
  choices: [Choice],
  counts: fn(Size) -> Bool,
) -> Bool {
  for block in 0..end.ceil_div(block_size) {
    if (bits_before(end, block) & ~@taken(feature, block, choices, counts)) != 0 { return false }
  }

  true
}

// Returns the first bid from `start` up to `end` that's free, or else the first with just one
// entrant on it, or else with several. It's never one that's held by an entrant who won't give way.
pub fn Conflicts.least_taken_bid(
  self,
  feature: Size,
  start: Size,
  end: Size,
  choices: [Choice],
  gives_way: fn(Size) -> Bool,
) -> Choice {
  var on_one: Choice = none, on_several: Choice = none
  for block in start / block_size..end.ceil_div(block_size) {
    var open = bits_before(end, block) & ~bits_before(start, block), once: u64 = 0, twice: u64 = 0
    for conflict in @blocks[feature][block] {
      taken = conflict.taken_by(choices[conflict.feature])
      if (taken & open) == 0 { continue }
      if not gives_way(conflict.feature) { open &= ~taken }
      if open == 0 { break }
      (once, twice) = (once | taken, twice | (once & taken))
    }

    if first_of(open & ~once, block) is some(free) { return free }
    on_one = on_one else first_of(open & ~twice, block)
    on_several = on_several else first_of(open, block)
  }

  on_one else on_several
}

// Returns those of a block's bids that are taken by entrants that count.
fn Conflicts.taken(
  self,
  feature: Size,
  block: Size,
  choices: [Choice],
  counts: fn(Size) -> Bool,
) -> u64 {
  var taken: u64 = 0
  for conflict in @blocks[feature][block] {
    more = conflict.taken_by(choices[conflict.feature]) & ~taken
    if more != 0 and counts(conflict.feature) { taken |= more }
  }

  taken
}

// Returns a bid's bit in its block.
fn bit(number: Size) -> u64 { u64(1) << (number % block_size) }

// Returns the bits of a block's bids whose numbers are under `end`.
fn bits_before(end: Size, block: Size) -> u64 {
  last = end / block_size
  if last > block { u64.max_value() } else if last == block { bit(end) - 1 } else { 0 }
}

// Returns the number of the first of these bids of a block.
fn first_of(bids: u64, block: Size) -> Choice {
  if bids == 0 { none } else { block_size * block + bids.trailing_zeros() }
}
