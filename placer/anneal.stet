// Finds an arrangement by simulated annealing. What it returns is only a wish, which
// `Contest.settle` has the last word on, so a mistake here can't make names overlap.
//
// A move puts one name on one of its bids, and the names that were in the way look for other room.
// Only looks are left to the temperature. A move that costs a name its place is never kept, however
// many lesser names it lets in, unless it lets in one of at least the same rank.
//
// Standing beside a summit counts as a place too. No move takes a name from there to a leader: it
// has to lose its place first, and can then come back with one.

import random
import ./contest { Bid, Choice, Contest, Entrant, Rank }

// At first a name often takes a spot that's much worse, and by the end it hardly ever does.
const first_temperature = 0.6
const last_temperature = 0.02

// How many times in one move a name may push aside one that ranks as high as itself.
const max_pushes = 3

// After cooling, every bid is tried in turn until nothing improves, or for this many rounds.
const max_polishing_rounds = 10

// Another entrant, and those of its bids that overlap a given one, as a bit for each. Its bids are
// taken in blocks of 64.
data Conflict { feature: Size, block: Size, bids: u64 }

type Search {
  entrants: [Entrant],
  conflicts: List<List<List<Conflict>>>,  // By entrant, and then by bid.
  bids_beside: List<Size>,                // How many of each entrant's bids have no leader.
  has_leaders: Bool,
  choices: List<Choice>,
  rng: random.Rng,

  // The names that the current move has touched, and what each had before.
  touched: List<(Size, Choice)> = [],
}

// Returns choices that don't overlap, apart from pins. Each cooling offers each of its names one
// move in each sweep.
pub fn arrange(contest: Contest, sweeps: Size, seed: Int) -> List<Choice> {
  var search = Search.new(contest, seed), movers = List<Size>()
  for feature, entrant in contest.entrants {
    if not entrant.rank.is_pinned and not entrant.bids.is_empty() { movers.push(feature) }
  }

  // Each rank is cooled before any lesser name is on the map to get in its way.
  movers.sort_with((a, b) => contest.entrants[a].rank > contest.entrants[b].rank)
  for equals in movers.chunks_by(feature => contest.entrants[feature].rank) {
    search.cool(equals, sweeps)
  }

  search.cool(movers, sweeps)
  search.choices
}

// Starts with only the pins on the map.
fn Search.new(contest: Contest, seed: Int) -> Search {
  entrants = contest.entrants[..]
  conflicts = List.filled_by(entrants.size, feature => conflicts_by_bid(contest, feature))
  choices: List<Choice> = entrants.map(entrant => if entrant.rank.is_pinned { 0 } else { none })
  bids_beside: List<Size> = entrants.map(entrant => entrant.bids.count(bid => bid.is_beside()))
  has_leaders = entrants.any(entrant => entrant.bids.any(bid => not bid.is_beside()))
  Search { entrants, conflicts, bids_beside, has_leaders, choices, rng: random.new(seed) }
}

fn conflicts_by_bid(contest: Contest, feature: Size) -> List<List<Conflict>> {
  contest.entrants[feature].bids.map(bid => conflicts_of(contest, feature, bid))
}

fn conflicts_of(contest: Contest, feature: Size, bid: Bid) -> List<Conflict> {
  var conflicts = List<Conflict>()
  for other in contest.rivals_of(feature, bid).sorted_by(part => (part.feature, part.number / 64)) {
    block = other.number / 64
    if conflicts.last()?.feature != other.feature or conflicts.last()?.block != block {
      conflicts.push(Conflict { feature: other.feature, block, bids: 0 })
    }

    conflicts[conflicts.size - 1].bids |= u64(1) << (other.number % 64)
  }

  conflicts
}

fn Search.cool(edit self, movers: [Size], sweeps: Size) {
  for sweep in 0..sweeps {
    cooled = F64(sweep) / F64(sweeps)
    temperature = first_temperature * (last_temperature / first_temperature).pow(cooled)
    for feature in movers {
      number = @rng.below(@bids_open(feature))
      _ = @try_move(feature, number, temperature)
    }
  }

  @polish(movers)
}

fn Search.polish(edit self, movers: [Size]) {
  for _ in 0..max_polishing_rounds {
    var has_improved = false
    for feature in movers {
      for number in 0..@entrants[feature].bids.size {
        if number >= @bids_open(feature) { break }
        if @try_move(feature, number, 0.0) { has_improved = true }
      }
    }

    if not has_improved { return }
  }
}

// Returns how many of a name's bids it may move to. Those with a leader come last.
fn Search.bids_open(self, feature: Size) -> Size {
  (beside, all) = (@bids_beside[feature], @entrants[feature].bids.size)
  if beside == all or (@choices[feature] is not none and not @has_leader(feature)) { return beside }
  if @is_hemmed_in(feature) { all } else { beside }
}

fn Search.has_leader(self, feature: Size) -> Bool {
  @choices[feature] is some(number) and number >= @bids_beside[feature]
}

// Whether `Contest.settle` would find all of a name's bids beside its summit taken.
fn Search.is_hemmed_in(self, feature: Size) -> Bool {
  @conflicts[feature][..@bids_beside[feature]].all(conflicts => {
    conflicts.any(it => @is_in_the_way(it) and @is_settled_before(it.feature, feature))
  })
}

// Whether a name that's on the map has its turn before one that wishes for a leader.
fn Search.is_settled_before(self, other: Size, feature: Size) -> Bool {
  if @rank(other) != @rank(feature) { return @rank(other) > @rank(feature) }
  not @has_leader(other) or other < feature
}

// What a move does to the set of names that are shown. The highest rank whose count changes
// decides.
type Effect = better | same | worse

// Makes a move, and undoes it unless it's worth keeping. Returns whether it was kept.
fn Search.try_move(edit self, feature: Size, number: Size, temperature: F64) -> Bool {
  @touched.clear()
  if @choices[feature] == number or @resistance(feature, number) is none { return false }

  is_kept = match @rearrange(feature, number) {
    :better => true
    :same => @accepts(@added_cost(), temperature)
    :worse => false
  }

  if not is_kept {
    for (other, before) in @touched { @choices[other] = before }
  }

  is_kept
}

// This is Metropolis's rule.
fn Search.accepts(edit self, added_cost: F64, temperature: F64) -> Bool {
  added_cost < 0.0 or (temperature > 0.0 and @rng.chance((-added_cost / temperature).exp()))
}

fn Search.lift(edit self, feature: Size) {
  @touched.push((feature, @choices[feature]))
  @choices[feature] = none
}

// Puts a name on a bid, and lifts the names that were in its way.
fn Search.put(edit self, feature: Size, number: Size) {
  for at in 0..@conflicts[feature][number].size {
    conflict = @conflicts[feature][number][at]
    if @is_in_the_way(conflict) { @lift(conflict.feature) }
  }

  @choices[feature] = number
}

fn Search.is_in_the_way(self, conflict: Conflict) -> Bool {
  @choices[conflict.feature] is some(number)
    and number / 64 == conflict.block
    and ((conflict.bids >> (number % 64)) & 1) == 1
}

// Lifts the names that have lost their reason for a leader, now that this one has left a bid.
fn Search.recall_leaders(edit self, feature: Size, vacated: Size) {
  if not @has_leaders { return }
  for at in 0..@conflicts[feature][vacated].size {
    other = @conflicts[feature][vacated][at].feature
    if @has_leader(other) and not @is_touched(other) and not @is_hemmed_in(other) { @lift(other) }
  }
}

// Puts the mover on its bid, and finds room for the names that this displaces. It stops as soon as
// the move is known to be worse.
fn Search.rearrange(edit self, mover: Size, number: Size) -> Effect {
  (left, takes_leader) = (@choices[mover], number >= @bids_beside[mover])
  is_gaining = left is none or (@has_leader(mover) and not takes_leader)
  @lift(mover)
  @put(mover, number)
  if left is some(vacated) { @recall_leaders(mover, vacated) }

  // Only a name that was left out, or can be rid of its leader, is worth a long search or another's
  // place.
  var effect = if is_gaining { Effect.better } else { Effect.same }
  var pushes_left = if is_gaining { max_pushes } else { 0 }, next = 1
  var has_lost_a_lesser = false
  while next < @touched.size {
    (feature, before) = @touched[next]
    next += 1
    vacated = before else continue  // A substitute already has its place.
    had_leader = vacated >= @bids_beside[feature]
    needs_leader = had_leader and @is_hemmed_in(feature)

    if @easy_bid(feature, needs_leader) is some(bid) {
      @put(feature, bid)
    } else if pushes_left > 0
        and @rng.chance(0.5)
        and @contested_bid(feature, needs_leader) is some(bid) {
      pushes_left -= 1
      @put(feature, bid)
    } else if is_gaining and @substitute(feature, vacated) is some((other, bid)) {
      @lift(other)
      @put(other, bid)
    } else if effect == :same or @rank(feature) > @rank(mover) {
      return :worse
    } else if @rank(feature) == @rank(mover) {
      is_even_trade = left is none and (had_leader or not takes_leader)
      if has_lost_a_lesser or not is_even_trade { return :worse }
      effect = :same
    } else {
      has_lost_a_lesser = true
    }

    @recall_leaders(feature, vacated)
  }

  if takes_leader and not @is_hemmed_in(mover) { :worse } else { effect }
}

// Returns a name of the same rank that was left out, and a bid that it could take, now that this
// one has left the bid that it had.
fn Search.substitute(self, feature: Size, vacated: Size) -> (Size, Size)? {
  for conflict in @conflicts[feature][vacated] {
    other = conflict.feature
    if @choices[other] is not none or @rank(other) != @rank(feature) or @is_touched(other) {
      continue
    }

    if @easy_bid(other, with_leader: false) is some(bid) { return (other, bid) }
  }

  none
}

// The names that are in a bid's way: those that rank as high as the bidder, and the others.
data Resistance { strong: Size = 0, weak: Size = 0 }

// Returns none if the bid is held by a pin, or by a name that this move has already touched.
fn Search.resistance(self, feature: Size, number: Size) -> Resistance? {
  var found = Resistance {}
  for conflict in @conflicts[feature][number] {
    if not @is_in_the_way(conflict) { continue }
    rank = @rank(conflict.feature)
    if rank.is_pinned or @is_touched(conflict.feature) { return none }
    if rank >= @rank(feature) { found.strong += 1 } else { found.weak += 1 }
  }

  found
}

// Returns the cheapest bid that's free, or else one that the fewest lesser names are on.
fn Search.easy_bid(self, feature: Size, with_leader: Bool) -> Choice {
  (start, end) = @bid_range(feature, with_leader)
  var best: Choice = none, fewest = Int.max_value()
  for number in start..end {
    found = @resistance(feature, number) else continue
    if found.strong == 0 and found.weak < fewest { (best, fewest) = (number, found.weak) }
    if fewest == 0 { break }
  }

  best
}

// Returns a random bid that has just one name as strong as this one in its way.
fn Search.contested_bid(edit self, feature: Size, with_leader: Bool) -> Choice {
  (start, end) = @bid_range(feature, with_leader)
  count = end - start
  first = @rng.below(count)
  for step in 0..count {
    number = start + (first + step) % count
    if @resistance(feature, number)?.strong == 1 { return number }
  }

  none
}

// Returns where a name's bids with a leader start and end, or else those without one.
fn Search.bid_range(self, feature: Size, with_leader: Bool) -> (Size, Size) {
  beside = @bids_beside[feature]
  if with_leader { (beside, @entrants[feature].bids.size) } else { (0, beside) }
}

fn Search.is_touched(self, feature: Size) -> Bool { @touched.any(((other, _)) => other == feature) }

fn Search.rank(self, feature: Size) -> Rank { @entrants[feature].rank }

fn Search.added_cost(self) -> F64 {
  var added = 0.0
  for (feature, before) in @touched {
    added += @cost(feature, @choices[feature]) - @cost(feature, before)
  }

  added
}

fn Search.cost(self, feature: Size, choice: Choice) -> F64 {
  if choice is some(number) { @entrants[feature].bids[number].cost } else { 0.0 }
}
