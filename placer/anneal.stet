// Finds an arrangement by simulated annealing. What it returns is only a wish, which
// `Contest.settle` has the last word on, so a mistake here can't make names overlap.
//
// The ranks come onto the map one at a time, from the highest down. What happens to one doesn't
// depend on any lesser name, so the map passes through just the layout that it would have without
// them. From there on, no move makes those ranks do worse. That only keeps lesser names harmless if
// nothing is gained after the last rank is done, so there's no cooling of the whole map at the end,
// and each rank leaves wishes that `Contest.settle` would grant as they are.
//
// A move puts one name on one of its bids, and the names that were in the way look for other room.
// Only looks are left to the temperature. A move that costs a name its place is never kept, however
// many lesser names it lets in, unless it lets in one of at least the same rank.
//
// Standing beside a summit counts as a place too. No move takes a name from there to a leader: it
// has to lose its place first, and can then come back with one.

import random
import ./conflicts { Conflict, Conflicts }
import ./contest { Choice, Contest, Entrant, Rank, Wish }

// At first a name often takes a spot that's much worse, and by the end it hardly ever does.
const first_temperature = 0.6
const last_temperature = 0.02

// How many times in one move a name may push aside one that ranks as high as itself.
const max_pushes = 3

// A bid isn't tried if more such names than this are on it, since they hardly ever all find room.
const max_displaced = 3

// A name that's left out or has a leader is cooled with up to this many that may be the cause.
const max_neighbors = 8

// After cooling, each name tries its better bids until nothing improves, or for this many rounds.
const max_polishing_rounds = 10

type Search {
  entrants: [Entrant],
  conflicts: Conflicts,
  bids_beside: List<Size>,  // How many of each entrant's bids have no leader.
  has_leaders: Bool,
  choices: List<Choice>,
  made_at: List<Size>,  // The `clock` when each choice was made.
  clock: Size = 0,
  rng: random.Rng,

  // The names that the current move has touched, and what each had before.
  touched: List<(Size, Wish)> = [],

  // The names that have moved since the map was last tidied.
  moved: Set<Size> = Set(),
}

// Returns wishes that don't overlap, apart from pins. Each cooling offers each of its names one
// move in each sweep.
pub fn arrange(contest: Contest, sweeps: Size, seed: Int) -> List<Wish> {
  var search = Search.new(contest, seed), movers = List<Size>()
  for feature, entrant in contest.entrants {
    if not entrant.rank.is_pinned and not entrant.bids.is_empty() { movers.push(feature) }
  }

  movers.sort_with((a, b) => contest.entrants[a].rank > contest.entrants[b].rank)
  for equals in movers.chunks_by(feature => contest.entrants[feature].rank) {
    search.admit(equals, sweeps)
  }

  List.filled_by(contest.entrants.size, feature => search.wish(feature))
}

// Starts with only the pins on the map.
fn Search.new(contest: Contest, seed: Int) -> Search {
  entrants = contest.entrants[..]
  choices: List<Choice> = entrants.map(entrant => if entrant.rank.is_pinned { 0 } else { none })
  bids_beside: List<Size> = entrants.map(entrant => entrant.bids.count(bid => bid.is_beside()))
  has_leaders = entrants.any(entrant => entrant.bids.any(bid => not bid.is_beside()))
  Search {
    entrants,
    conflicts: Conflicts.new(contest),
    bids_beside,
    has_leaders,
    choices,
    made_at: List.filled(entrants.size, 0),
    rng: random.new(seed),
  }
}

// Brings the names of one rank onto the map.
fn Search.admit(edit self, equals: [Size], sweeps: Size) {
  rank = @rank(equals[0])
  for feature in equals { @let_in(feature) }

  var movers = Set.of(equals)
  for feature in equals {
    if @could_gain(feature) { movers.extend(@neighbors(feature)) }
  }

  @cool(movers.keys(), sweeps)
  @tidy(rank)
}

fn Search.could_gain(self, feature: Size) -> Bool {
  @choices[feature] is none or (@has_leader(feature) and @bids_beside[feature] > 0)
}

// Returns a name, those that are on its bids, those that are on theirs, and so on.
fn Search.neighbors(self, feature: Size) -> List<Size> {
  var found: List<Size> = [feature], next = 0
  while next < found.size {
    for other in @conflicts.contenders(found[next], @choices) {
      if @rank(other) < @rank(feature) or @rank(other).is_pinned { continue }
      found.push_unique(other)
      if found.size > max_neighbors { return found }
    }

    next += 1
  }

  found
}

// Hands the room that moves have freed to the names of at least this rank. It ends, since the last
// rounds only let names in, and each of those outranks all that it displaces.
fn Search.tidy(edit self, least: Rank) {
  var round = 0
  while not @moved.is_empty() {
    for feature in @take_disturbed(least) {
      match @choices[feature] {
        none => @let_in(feature)
        some(now) => if round < max_polishing_rounds { @take_free_bid(feature, now) }
      }
    }

    round += 1
  }
}

// Moves a name to its best bid that's free, if that's better than the one that it has.
fn Search.take_free_bid(edit self, feature: Size, now: Size) {
  for number in @conflicts.some_free_bids(feature, now, @choices) {
    if @try_move(feature, number, 0.0) { return }
  }
}

// Returns the names that have moved and their rivals, from the highest rank down to this one.
fn Search.take_disturbed(edit self, least: Rank) -> List<Size> {
  var found = replace(edit @moved, Set())
  for feature in found.keys() { @conflicts.add_rivals(feature, edit found) }

  var names =
    found.keys().filter(feature => @rank(feature) >= least and not @rank(feature).is_pinned)
  names.sort_by(feature => (@rank(feature), -feature))
  names.reversed()
}

// Gives a name that's left out any bid that only lesser names are on, and leaves those out.
fn Search.let_in(edit self, feature: Size) {
  @touched.clear()
  number =
    @easy_bid(feature, with_leader: false) else @easy_bid(feature, with_leader: true) else return
  @lift(feature)
  @put(feature, number)

  var next = 1
  while next < @touched.size {
    (other, before) = @touched[next]
    next += 1
    if before.choice is some(vacated) { @recall_leaders(other, vacated) }
  }

  @keep()
}

fn Search.cool(edit self, movers: [Size], sweeps: Size) {
  for sweep in 0..sweeps {
    cooled = F64(sweep) / F64(sweeps)
    temperature = first_temperature * (last_temperature / first_temperature).pow(cooled)
    for feature in movers {
      number = @rng.below(@bids_open(feature))
      _ = @try_move(feature, number, temperature)
    }
  }

  @polish(movers)
}

fn Search.polish(edit self, movers: [Size]) {
  for _ in 0..max_polishing_rounds {
    var has_improved = false
    for feature in movers {
      if @try_better_bids(feature) { has_improved = true }
    }

    if not has_improved { return }
  }
}

// Returns whether the name took one.
fn Search.try_better_bids(edit self, feature: Size) -> Bool {
  for number in 0..(@choices[feature] else @bids_open(feature)) {
    if @try_move(feature, number, 0.0) { return true }
  }

  false
}

// Returns how many of a name's bids it may move to. Those with a leader come last.
fn Search.bids_open(self, feature: Size) -> Size {
  (beside, all) = (@bids_beside[feature], @entrants[feature].bids.size)
  if beside == all or (@choices[feature] is not none and not @has_leader(feature)) { return beside }
  if @is_hemmed_in(feature) { all } else { beside }
}

fn Search.has_leader(self, feature: Size) -> Bool {
  @choices[feature] is some(number) and number >= @bids_beside[feature]
}

// Whether `Contest.settle` would find all of a name's bids beside its summit taken.
fn Search.is_hemmed_in(self, feature: Size) -> Bool {
  @conflicts.are_all_taken(feature, @bids_beside[feature], @choices, other => {
    @is_settled_before(other, feature)
  })
}

// Whether a name that's on the map has its turn before one that wishes for a leader.
fn Search.is_settled_before(self, other: Size, feature: Size) -> Bool {
  if @rank(other) != @rank(feature) { return @rank(other) > @rank(feature) }
  not @has_leader(other) or @choices[feature] is none or @made_at[other] < @made_at[feature]
}

// What a move does to the set of names that are shown. The highest rank whose count changes
// decides.
type Effect = better | same | worse

// Makes a move, and undoes it unless it's worth keeping. Returns whether it was kept.
fn Search.try_move(edit self, feature: Size, number: Size, temperature: F64) -> Bool {
  @touched.clear()
  if @choices[feature] == number or @resistance(feature, number, max_displaced) is none {
    return false
  }

  is_kept = match @rearrange(feature, number) {
    :better => true
    :same => @accepts(@added_cost(), temperature)
    :worse => false
  }

  if is_kept { @keep() } else { @undo() }
  is_kept
}

fn Search.keep(edit self) {
  for (feature, _) in @touched { @moved.add(feature) }
}

fn Search.undo(edit self) {
  for (feature, before) in @touched {
    (@choices[feature], @made_at[feature]) = (before.choice, before.made_at)
  }
}

fn Search.wish(self, feature: Size) -> Wish {
  Wish { choice: @choices[feature], made_at: @made_at[feature] }
}

// This is Metropolis's rule.
fn Search.accepts(edit self, added_cost: F64, temperature: F64) -> Bool {
  added_cost < 0.0 or (temperature > 0.0 and @rng.chance((-added_cost / temperature).exp()))
}

fn Search.lift(edit self, feature: Size) {
  @touched.push((feature, @wish(feature)))
  @choices[feature] = none
}

// Puts a name on a bid, and lifts the names that were in its way.
fn Search.put(edit self, feature: Size, number: Size) {
  for at in 0..@conflicts.around(feature, number).size {
    conflict = @conflicts.around(feature, number)[at]
    other = conflict.feature
    if @is_in_the_way(conflict, number) { @lift(other) }
  }

  @clock += 1
  (@choices[feature], @made_at[feature]) = (number, @clock)
}

fn Search.is_in_the_way(self, conflict: Conflict, number: Size) -> Bool {
  conflict.takes(number, @choices[conflict.feature])
}

// Lifts the names that have lost their reason for a leader, now that this one has left a bid.
fn Search.recall_leaders(edit self, feature: Size, vacated: Size) {
  if not @has_leaders { return }
  for at in 0..@conflicts.around(feature, vacated).size {
    conflict = @conflicts.around(feature, vacated)[at]
    if not conflict.is_hemmed_by(vacated) { continue }
    other = conflict.feature
    if @has_leader(other) and not @is_touched(other) and not @is_hemmed_in(other) { @lift(other) }
  }
}

// Puts the mover on its bid, and finds room for the names that this displaces. It stops as soon as
// the move is known to be worse.
fn Search.rearrange(edit self, mover: Size, number: Size) -> Effect {
  (left, takes_leader) = (@choices[mover], number >= @bids_beside[mover])
  is_gaining = left is none or (@has_leader(mover) and not takes_leader)
  @lift(mover)
  @put(mover, number)
  if left is some(vacated) { @recall_leaders(mover, vacated) }

  // Only a name that was left out, or can be rid of its leader, is worth a long search or another's
  // place.
  var effect = if is_gaining { Effect.better } else { Effect.same }
  var pushes_left = if is_gaining { max_pushes } else { 0 }, next = 1
  var has_lost_a_lesser = false
  while next < @touched.size {
    (feature, before) = @touched[next]
    next += 1
    vacated = before.choice else continue  // A substitute already has its place.
    had_leader = vacated >= @bids_beside[feature]
    needs_leader = had_leader and @is_hemmed_in(feature)

    if @easy_bid(feature, needs_leader) is some(bid) {
      @put(feature, bid)
    } else if pushes_left > 0
        and @rng.chance(0.5)
        and @contested_bid(feature, needs_leader) is some(bid) {
      pushes_left -= 1
      @put(feature, bid)
    } else if is_gaining and @substitute(feature, vacated) is some((other, bid)) {
      @lift(other)
      @put(other, bid)
    } else if effect == :same or @rank(feature) > @rank(mover) {
      return :worse
    } else if @rank(feature) == @rank(mover) {
      is_even_trade = left is none and (had_leader or not takes_leader)
      if has_lost_a_lesser or not is_even_trade { return :worse }
      effect = :same
    } else {
      has_lost_a_lesser = true
    }

    @recall_leaders(feature, vacated)
  }

  has_needless_leader = @touched.any(((it, _)) => @has_leader(it) and not @is_hemmed_in(it))
  if has_needless_leader { :worse } else { effect }
}

// Returns a name of the same rank that was left out, and a bid that it could take, now that this
// one has left the bid that it had.
fn Search.substitute(self, feature: Size, vacated: Size) -> (Size, Size)? {
  for conflict in @conflicts.around(feature, vacated) {
    if not conflict.is_hemmed_by(vacated) { continue }
    other = conflict.feature
    if @choices[other] is not none or @rank(other) != @rank(feature) or @is_touched(other) {
      continue
    }

    if @easy_bid(other, with_leader: false) is some(bid) { return (other, bid) }
  }

  none
}

// Returns how many of the names in a bid's way rank as high as the bidder. It's none if that's over
// `most`, or if the bid is held by a pin or by a name that this move has already touched.
fn Search.resistance(self, feature: Size, number: Size, most: Int) -> Int? {
  var strong = 0
  for conflict in @conflicts.around(feature, number) {
    if not @is_in_the_way(conflict, number) { continue }
    rank = @rank(conflict.feature)
    if rank >= @rank(feature) { strong += 1 }
    if strong > most or rank.is_pinned or @is_touched(conflict.feature) { return none }
  }

  strong
}

// Returns the cheapest bid that's free, or else one that only a lesser name is on, or else several.
fn Search.easy_bid(self, feature: Size, with_leader: Bool) -> Choice {
  (start, end) = @bid_range(feature, with_leader)
  @conflicts.least_taken_bid(feature, start, end, @choices, other => {
    @rank(other) < @rank(feature) and not @is_touched(other)
  })
}

// Returns a random bid that has just one name as strong as this one in its way.
fn Search.contested_bid(edit self, feature: Size, with_leader: Bool) -> Choice {
  (start, end) = @bid_range(feature, with_leader)
  count = end - start
  first = @rng.below(count)
  for step in 0..count {
    number = start + (first + step) % count
    if @resistance(feature, number, most: 1) == 1 { return number }
  }

  none
}

// Returns where a name's bids with a leader start and end, or else those without one.
fn Search.bid_range(self, feature: Size, with_leader: Bool) -> (Size, Size) {
  beside = @bids_beside[feature]
  if with_leader { (beside, @entrants[feature].bids.size) } else { (0, beside) }
}

fn Search.is_touched(self, feature: Size) -> Bool { @touched.any(((other, _)) => other == feature) }

fn Search.rank(self, feature: Size) -> Rank { @entrants[feature].rank }

fn Search.added_cost(self) -> F64 {
  var added = 0.0
  for (feature, before) in @touched {
    added += @cost(feature, @choices[feature]) - @cost(feature, before.choice)
  }

  added
}

// Of two bids that cost the same, the first is better by a hair, so that luck doesn't decide.
fn Search.cost(self, feature: Size, choice: Choice) -> F64 {
  number = choice else return 0.0
  @entrants[feature].bids[number].cost + 1e-9 * F64(number)
}
