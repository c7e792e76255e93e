// Finds an arrangement by simulated annealing. What it returns is only a wish, which
// `Contest.settle` has the last word on, so a mistake here can't make names overlap.
//
// The ranks come onto the map one at a time, from the highest down. What happens to one doesn't
// depend on any lesser name, so the map passes through just the layout that it would have without
// them. From there on, no move makes those ranks do worse. That only keeps lesser names harmless if
// nothing is gained after the last rank is done, so there's no cooling of the whole map at the end,
// and each rank leaves wishes that `Contest.settle` would grant as they are.
//
// A move puts one name on one of its bids, and the names that were in the way look for other room.
// Only looks are left to the temperature. A move that costs a name its place is never kept, however
// many lesser names it lets in, unless it lets in one of at least the same rank.
//
// Standing beside a summit counts as a place too. No move takes a name from there to a leader: it
// has to lose its place first, and can then come back with one.

import random
import ./board { Board }
import ./contest { Choice, Contest, Rank, Wish }

// At first a name often takes a spot that's much worse, and by the end it hardly ever does.
const first_temperature = 0.6
const last_temperature = 0.02

// How many times in one move a name may push aside one that ranks as high as itself.
const max_pushes = 3

// A bid isn't tried if more such names than this are on it, since they hardly ever all find room.
const max_displaced = 3

// A name that's left out or has a leader is cooled with up to this many that may be the cause.
const max_neighbors = 8

// After cooling, each name tries its better bids until nothing improves, or for this many rounds.
const max_polishing_rounds = 10

// A name that the current move has lifted, and the bid that it had.
data Displaced { feature: Size, vacated: Size }

type Search {
  board: Board,
  rng: random.Rng,
  displaced: Deque<Displaced> = Deque(),  // Those that have yet to look for room.
}

// Returns wishes that don't overlap, apart from pins. Each cooling offers each of its names one
// move in each sweep.
pub fn arrange(contest: Contest, sweeps: Size, seed: Int) -> List<Wish> {
  var search = Search { board: Board.new(contest), rng: random.new(seed) }, movers = List<Size>()
  for feature, entrant in contest.entrants {
    if not entrant.rank.is_pinned and not entrant.bids.is_empty() { movers.push(feature) }
  }

  movers.sort_with((a, b) => contest.entrants[a].rank > contest.entrants[b].rank)
  for equals in movers.chunks_by(feature => contest.entrants[feature].rank) {
    search.admit(equals, sweeps)
  }

  List.filled_by(contest.entrants.size, feature => search.board.wish(feature))
}

// Brings the names of one rank onto the map.
fn Search.admit(edit self, equals: [Size], sweeps: Size) {
  rank = @board.rank(equals[0])
  for feature in equals { @let_in(feature) }

  var movers = Set.of(equals)
  for feature in equals {
    if @board.could_gain(feature) { movers.extend(@neighbors(feature)) }
  }

  @cool(movers.keys(), sweeps)
  @tidy(rank)
}

// Returns a name, those that are on its bids, those that are on theirs, and so on.
fn Search.neighbors(self, feature: Size) -> List<Size> {
  var found: List<Size> = [feature], next = 0
  while next < found.size {
    for other in @board.conflicts.contenders(found[next], @board.choices) {
      if @board.rank(other) < @board.rank(feature) or @board.rank(other).is_pinned { continue }
      found.push_unique(other)
      if found.size > max_neighbors { return found }
    }

    next += 1
  }

  found
}

// Hands the room that moves have freed to the names of at least this rank. It ends, since the last
// rounds only let names in, and each of those outranks all that it displaces.
fn Search.tidy(edit self, least: Rank) {
  var round = 0
  loop {
    moved = @board.take_moved()
    if moved.is_empty() { return }
    for feature in @disturbed(moved, least) {
      match @board.choices[feature] {
        none => @let_in(feature)
        some(now) => if round < max_polishing_rounds { @take_free_bid(feature, now) }
      }
    }

    round += 1
  }
}

// Moves a name to its best bid that's free, if that's better than the one that it has.
fn Search.take_free_bid(edit self, feature: Size, now: Size) {
  for number in @board.conflicts.some_free_bids(feature, now, @board.choices) {
    if @try_move(feature, number, 0.0) { return }
  }
}

// Returns the names that have moved and their rivals, from the highest rank down to this one.
fn Search.disturbed(self, moved: Set<Size>, least: Rank) -> List<Size> {
  var found = copy moved
  for feature in moved { @board.conflicts.add_rivals(feature, edit found) }

  var names = found.keys()
    .filter(feature => @board.rank(feature) >= least and not @board.rank(feature).is_pinned)
  names.sort_by(feature => (@board.rank(feature), -feature))
  names.reversed()
}

// Gives a name that's left out any bid that only lesser names are on, and leaves those out.
fn Search.let_in(edit self, feature: Size) {
  @begin_move()
  number =
    @easy_bid(feature, with_leader: false) else @easy_bid(feature, with_leader: true) else return
  @board.lift(feature)
  @put(feature, number)
  while @displaced.pop_front() is some(name) { @recall_leaders(name.feature, name.vacated) }
  @board.keep_move()
}

fn Search.cool(edit self, movers: [Size], sweeps: Size) {
  for sweep in 0..sweeps {
    cooled = F64(sweep) / F64(sweeps)
    temperature = first_temperature * (last_temperature / first_temperature).pow(cooled)
    for feature in movers {
      number = @rng.below(@board.bids_open(feature))
      _ = @try_move(feature, number, temperature)
    }
  }

  @polish(movers)
}

fn Search.polish(edit self, movers: [Size]) {
  for _ in 0..max_polishing_rounds {
    var has_improved = false
    for feature in movers {
      if @try_better_bids(feature) { has_improved = true }
    }

    if not has_improved { return }
  }
}

// Returns whether the name took one.
fn Search.try_better_bids(edit self, feature: Size) -> Bool {
  for number in 0..(@board.choices[feature] else @board.bids_open(feature)) {
    if @try_move(feature, number, 0.0) { return true }
  }

  false
}

// What a move does to the set of names that are shown. The highest rank whose count changes
// decides.
type Effect = better | same | worse

// Makes a move, and undoes it unless it's worth keeping. Returns whether it was kept.
fn Search.try_move(edit self, feature: Size, number: Size, temperature: F64) -> Bool {
  @begin_move()
  if @board.choices[feature] == number or @resistance(feature, number, max_displaced) is none {
    return false
  }

  is_kept = match @rearrange(feature, number) {
    :better => true
    :same => @accepts(@board.added_cost(), temperature)
    :worse => false
  }

  if is_kept { @board.keep_move() } else { @board.undo_move() }
  is_kept
}

// This is Metropolis's rule.
fn Search.accepts(edit self, added_cost: F64, temperature: F64) -> Bool {
  added_cost < 0.0 or (temperature > 0.0 and @rng.chance((-added_cost / temperature).exp()))
}

fn Search.begin_move(edit self) {
  @board.begin_move()
  @displaced.clear()
}

fn Search.displace(edit self, feature: Size) {
  vacated = @board.choices[feature] else panic("only a name on the map is displaced")
  @board.lift(feature)
  @displaced.push_back(Displaced { feature, vacated })
}

// Puts a name on a bid, and displaces the names that were in its way.
fn Search.put(edit self, feature: Size, number: Size) {
  for at in 0..@board.conflicts.around(feature, number).size {
    conflict = @board.conflicts.around(feature, number)[at]
    other = conflict.feature
    if @board.is_in_the_way(conflict, number) { @displace(other) }
  }

  @board.place(feature, number)
}

// Displaces the names that have lost their reason for a leader, now that this one has left a bid.
fn Search.recall_leaders(edit self, feature: Size, vacated: Size) {
  if not @board.has_leaders { return }
  for at in 0..@board.conflicts.around(feature, vacated).size {
    conflict = @board.conflicts.around(feature, vacated)[at]
    if not conflict.is_hemmed_by(vacated) { continue }
    other = conflict.feature
    if @board.has_leader(other)
        and not @board.is_touched(other)
        and not @board.is_hemmed_in(other) {
      @displace(other)
    }
  }
}

// Puts the mover on its bid, and finds room for the names that this displaces. It stops as soon as
// the move is known to be worse.
fn Search.rearrange(edit self, mover: Size, number: Size) -> Effect {
  (left, takes_leader) = (@board.choices[mover], @board.is_leader_bid(mover, number))
  is_gaining = left is none or (@board.has_leader(mover) and not takes_leader)
  @board.lift(mover)
  @put(mover, number)
  if left is some(vacated) { @recall_leaders(mover, vacated) }

  // Only a name that was left out, or can be rid of its leader, is worth a long search or another's
  // place.
  var effect = if is_gaining { Effect.better } else { Effect.same }
  var pushes_left = if is_gaining { max_pushes } else { 0 }
  var has_lost_a_lesser = false
  while @displaced.pop_front() is some(Displaced { feature, vacated }) {
    had_leader = @board.is_leader_bid(feature, vacated)
    needs_leader = had_leader and @board.is_hemmed_in(feature)

    if @easy_bid(feature, needs_leader) is some(bid) {
      @put(feature, bid)
    } else if pushes_left > 0
        and @rng.chance(0.5)
        and @contested_bid(feature, needs_leader) is some(bid) {
      pushes_left -= 1
      @put(feature, bid)
    } else if is_gaining and @substitute(feature, vacated) is some((other, bid)) {
      @board.lift(other)
      @put(other, bid)
    } else if effect == :same or @board.rank(feature) > @board.rank(mover) {
      return :worse
    } else if @board.rank(feature) == @board.rank(mover) {
      is_even_trade = left is none and (had_leader or not takes_leader)
      if has_lost_a_lesser or not is_even_trade { return :worse }
      effect = :same
    } else {
      has_lost_a_lesser = true
    }

    @recall_leaders(feature, vacated)
  }

  if @board.has_needless_leader() { :worse } else { effect }
}

// Returns a name of the same rank that was left out, and a bid that it could take, now that this
// one has left the bid that it had.
fn Search.substitute(self, feature: Size, vacated: Size) -> (Size, Size)? {
  for conflict in @board.conflicts.around(feature, vacated) {
    if not conflict.is_hemmed_by(vacated) { continue }
    other = conflict.feature
    if @board.choices[other] is not none
        or @board.rank(other) != @board.rank(feature)
        or @board.is_touched(other) {
      continue
    }

    if @easy_bid(other, with_leader: false) is some(bid) { return (other, bid) }
  }

  none
}

// Returns how many of the names in a bid's way rank as high as the bidder. It's none if that's over
// `most`, or if the bid is held by a pin or by a name that this move has already touched.
fn Search.resistance(self, feature: Size, number: Size, most: Int) -> Int? {
  var strong = 0
  for conflict in @board.conflicts.around(feature, number) {
    if not @board.is_in_the_way(conflict, number) { continue }
    rank = @board.rank(conflict.feature)
    if rank >= @board.rank(feature) { strong += 1 }
    if strong > most or rank.is_pinned or @board.is_touched(conflict.feature) { return none }
  }

  strong
}

// Returns the cheapest bid that's free, or else one that only a lesser name is on, or else several.
fn Search.easy_bid(self, feature: Size, with_leader: Bool) -> Choice {
  (start, end) = @board.bid_range(feature, with_leader)
  @board.conflicts.least_taken_bid(feature, start, end, @board.choices, other => {
    @board.rank(other) < @board.rank(feature) and not @board.is_touched(other)
  })
}

// Returns a random bid that has just one name as strong as this one in its way.
fn Search.contested_bid(edit self, feature: Size, with_leader: Bool) -> Choice {
  (start, end) = @board.bid_range(feature, with_leader)
  count = end - start
  first = @rng.below(count)
  for step in 0..count {
    number = start + (first + step) % count
    if @resistance(feature, number, most: 1) == 1 { return number }
  }

  none
}
