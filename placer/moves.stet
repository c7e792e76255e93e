// Makes one move of the annealing.
//
// A move puts one name on one of its bids, and the names that were in the way look for other room.
// Only looks are left to the temperature. A move that costs a name its place is never kept, however
// many lesser names it lets in, unless it lets in one of at least the same rank.
//
// Standing beside a summit counts as a place too. No move takes a name from there to a leader: it
// has to lose its place first, and can then come back with one.
//
// A large map takes millions of moves, so the helpers that every move calls are `inline`.

import random
import ./board { Board }
import ./contest { Choice, Contest }

// How many times in one move a name may push aside one that ranks as high as itself.
const max_pushes = 3

// A bid isn't tried if more such names than this are on it, since they hardly ever all find room.
const max_displaced = 3

// A displaced name that could push only does so this often. Pushing is tried first, so without the
// toss, a name that was left out would seldom get to take over its room, or to trade with it.
const chance_of_a_push = 0.5

// What a move does to the set of names that are shown. The highest rank whose count changes
// decides, so a move can be better though it has cost some lesser names their places.
type Effect = better | better_at_a_cost | same | worse

// How a name that loses its place compares with the one that's moving.
type Loss = lesser | even_trade | too_great

// Returns a move's effect once one more name has lost its place.
table after_loss(effect: Effect, loss: Loss) -> Effect {
  :better or :better_at_a_cost | :lesser     => :better_at_a_cost
  :better                      | :even_trade => :same
  _                            | _           => :worse
}

// A name that the current move has lifted, and the bid that it had.
data Displaced { feature: Size, vacated: Size }

// A move that's being made.
data Move {
  feature: Size,
  was_left_out: Bool,
  takes_leader: Bool,

  // Whether the name was left out, or is getting rid of its leader. Nothing else is worth a long
  // search or another's place.
  is_gaining: Bool,
  pushes_left: Int,
}

fn Move.new(board: Board, feature: Size, number: Size) -> Move {
  was_left_out = board.choices[feature] is none
  takes_leader = board.is_leader_bid(feature, number)
  is_gaining = was_left_out or (board.has_leader(feature) and not takes_leader)
  pushes_left = if is_gaining { max_pushes } else { 0 }
  Move { feature, was_left_out, takes_leader, is_gaining, pushes_left }
}

// Weighs the loss of a displaced name. An equal's is an even trade if the name that's moving was
// left out, and the map gets no more leaders by it.
fn Move.loss_of(self, name: Displaced, board: Board) -> Loss {
  (lost, moving) = (board.rank(name.feature), board.rank(@feature))
  if lost < moving { return :lesser }

  adds_leader = @takes_leader and not board.is_leader_bid(name.feature, name.vacated)
  if lost == moving and @was_left_out and not adds_leader { :even_trade } else { :too_great }
}

pub type Mover {
  pub readonly board: Board,
  rng: random.Rng,

  // The current move's work queue, which grows as it's gone through.
  displaced: List<Displaced> = [],
}

pub fn Mover.new(contest: Contest, seed: Int) -> Mover {
  Mover { board: Board.new(contest), rng: random.new(seed) }
}

// Returns the names that have moved since the last call.
pub fn Mover.take_moved(edit self) -> Set<Size> { @board.take_moved() }

// Gives a name that's left out any bid that only lesser names are on, and leaves those out.
pub fn Mover.let_in(edit self, feature: Size) {
  number =
    @easy_bid(feature, with_leader: false) else @easy_bid(feature, with_leader: true) else return
  @begin_move(feature, number)

  var next = 0
  while @displaced.get(next) is some(name) {
    @recall_leaders(name.feature, name.vacated)
    next += 1
  }

  @board.keep_move()
}

pub fn Mover.try_random_move(edit self, feature: Size, temperature: F64) {
  number = @rng.below(@board.bids_open(feature))
  _ = @try_move(feature, number, temperature)
}

// Makes a move, and undoes it unless it's worth keeping. Returns whether it was kept.
pub fn Mover.try_move(edit self, feature: Size, number: Size, temperature: F64) -> Bool {
  if @board.choices[feature] == number or @resistance(feature, number, max_displaced) is none {
    return false
  }

  is_kept = match @rearrange(feature, number) {
    :better | :better_at_a_cost => true
    :same => @accepts(@board.added_cost(), temperature)
    :worse => false
  }

  if is_kept { @board.keep_move() } else { @board.undo_move() }
  is_kept
}

// This is Metropolis's rule.
fn Mover.accepts(edit self, added_cost: F64, temperature: F64) -> Bool {
  added_cost < 0.0 or (temperature > 0.0 and @rng.chance((-added_cost / temperature).exp()))
}

// Puts a name on a bid, and finds room for the names that this displaces. It stops as soon as the
// move is known to be worse.
fn Mover.rearrange(edit self, feature: Size, number: Size) -> Effect {
  var move = Move.new(@board, feature, number)
  @begin_move(feature, number)

  var effect = if move.is_gaining { Effect.better } else { Effect.same }, next = 0
  while @displaced.get(next) is some(name) {
    if not @find_room(edit move, name) {
      effect = after_loss(effect, move.loss_of(name, @board))
      if effect == :worse { return :worse }
    }

    @recall_leaders(name.feature, name.vacated)
    next += 1
  }

  if @board.has_needless_leader() { :worse } else { effect }
}

// Returns whether a displaced name got another place, or an equal that was left out came in
// instead.
fn Mover.find_room(edit self, edit move: Move, name: Displaced) -> Bool {
  Displaced { feature, vacated } = name
  needs_leader = @board.is_leader_bid(feature, vacated) and @board.is_hemmed_in(feature)
  if @easy_bid(feature, needs_leader) is some(bid) {
    @put(feature, bid)
    return true
  }

  may_push = move.pushes_left > 0 and @rng.chance(chance_of_a_push)
  if may_push and @contested_bid(feature, needs_leader) is some(bid) {
    move.pushes_left -= 1
    @put(feature, bid)
    return true
  }

  if move.is_gaining and @substitute(feature, vacated) is some((other, bid)) {
    @board.lift(other)
    @put(other, bid)
    return true
  }

  false
}

// Puts the name that's moving on its bid, and queues the first names that this displaces.
inline fn Mover.begin_move(edit self, feature: Size, number: Size) {
  left = @board.choices[feature]
  @displaced.clear()
  @board.lift(feature)
  @put(feature, number)
  if left is some(vacated) { @recall_leaders(feature, vacated) }
}

fn Mover.displace(edit self, feature: Size) {
  vacated = @board.choices[feature] else panic("only a name on the map is displaced")
  @board.lift(feature)
  @displaced.push(Displaced { feature, vacated })
}

// Puts a name on a bid, and displaces the names that were in its way.
fn Mover.put(edit self, feature: Size, number: Size) {
  for at in 0..@board.conflicts.around(feature, number).size {
    conflict = @board.conflicts.around(feature, number)[at]
    other = conflict.feature
    if @board.is_in_the_way(conflict, number) { @displace(other) }
  }

  @board.place(feature, number)
}

// Displaces the names that have lost their reason for a leader, now that this one has left a bid.
fn Mover.recall_leaders(edit self, feature: Size, vacated: Size) {
  if not @board.has_leaders { return }
  for at in 0..@board.conflicts.around(feature, vacated).size {
    conflict = @board.conflicts.around(feature, vacated)[at]
    if not conflict.is_hemmed_by(vacated) { continue }
    other = conflict.feature
    if @board.has_leader(other)
        and not @board.is_touched(other)
        and not @board.is_hemmed_in(other) {
      @displace(other)
    }
  }
}

// Returns a name of the same rank that was left out, and a bid that it could take, now that this
// one has left the bid that it had.
fn Mover.substitute(self, feature: Size, vacated: Size) -> (Size, Size)? {
  for conflict in @board.conflicts.around(feature, vacated) {
    if not conflict.is_hemmed_by(vacated) { continue }
    other = conflict.feature
    if @board.choices[other] is not none
        or @board.rank(other) != @board.rank(feature)
        or @board.is_touched(other) {
      continue
    }

    if @easy_bid(other, with_leader: false) is some(bid) { return (other, bid) }
  }

  none
}

// Returns how many of the names in a bid's way rank as high as the bidder. It's none if that's over
// `most`, or if the bid is held by a pin or by a name that this move has already touched.
inline fn Mover.resistance(self, feature: Size, number: Size, most: Int) -> Int? {
  var strong = 0
  for conflict in @board.conflicts.around(feature, number) {
    if not @board.is_in_the_way(conflict, number) { continue }
    rank = @board.rank(conflict.feature)
    if rank >= @board.rank(feature) { strong += 1 }
    if strong > most or rank.is_pinned or @board.is_touched(conflict.feature) { return none }
  }

  strong
}

// Returns the cheapest bid that's free, or else one that only a lesser name is on, or else several.
inline fn Mover.easy_bid(self, feature: Size, with_leader: Bool) -> Choice {
  (start, end) = @board.bid_range(feature, with_leader)
  @board.conflicts.least_taken_bid(feature, start, end, @board.choices, other => {
    @board.rank(other) < @board.rank(feature) and not @board.is_touched(other)
  })
}

// Returns a random bid that has just one name as strong as this one in its way.
fn Mover.contested_bid(edit self, feature: Size, with_leader: Bool) -> Choice {
  (start, end) = @board.bid_range(feature, with_leader)
  count = end - start
  first = @rng.below(count)
  for step in 0..count {
    number = start + (first + step) % count
    if @resistance(feature, number, most: 1) == 1 { return number }
  }

  none
}
