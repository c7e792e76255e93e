// Keeps track of which name is on which bid during the annealing, and can undo the latest move.

import ./conflicts { Conflict, Conflicts }
import ./contest { Choice, Contest, Entrant, Rank, Wish }

pub type Board {
  pub readonly conflicts: Conflicts,
  pub readonly choices: List<Choice>,
  pub readonly has_leaders: Bool,  // Whether any bid at all has one.
  entrants: [Entrant],
  bids_beside: List<Size>,  // How many of each entrant's bids have no leader.
  made_at: List<Size>,      // The `clock` when each choice was made.
  clock: Size = 0,

  // The names that the current move has touched, and what each had before.
  undo_log: List<(Size, Wish)> = [],

  // The names that were touched by the moves that were kept.
  moved: Set<Size> = Set(),
}

// Starts with only the pins on the map.
pub fn Board.new(contest: Contest) -> Board {
  entrants = contest.entrants[..]
  Board {
    conflicts: Conflicts.new(contest),
    choices: entrants.map(entrant => if entrant.rank.is_pinned { 0 } else { none }),
    has_leaders: entrants.any(entrant => entrant.bids.any(bid => not bid.is_beside())),
    entrants,
    bids_beside: entrants.map(entrant => entrant.bids.count(bid => bid.is_beside())),
    made_at: List.filled(entrants.size, 0),
  }
}

pub fn Board.rank(self, feature: Size) -> Rank { @entrants[feature].rank }

pub fn Board.wish(self, feature: Size) -> Wish {
  Wish { choice: @choices[feature], made_at: @made_at[feature] }
}

// Whether a bid has a leader. Those that do come last.
pub fn Board.is_leader_bid(self, feature: Size, number: Size) -> Bool {
  number >= @bids_beside[feature]
}

pub fn Board.has_leader(self, feature: Size) -> Bool {
  @choices[feature] is some(number) and @is_leader_bid(feature, number)
}

// Whether a name is left out, or has a leader that it could be rid of.
pub fn Board.could_gain(self, feature: Size) -> Bool {
  @choices[feature] is none or (@has_leader(feature) and @bids_beside[feature] > 0)
}

// Returns where a name's bids with a leader start and end, or else those without one.
pub fn Board.bid_range(self, feature: Size, with_leader: Bool) -> (Size, Size) {
  beside = @bids_beside[feature]
  if with_leader { (beside, @entrants[feature].bids.size) } else { (0, beside) }
}

// Returns how many of a name's bids it may move to.
pub fn Board.bids_open(self, feature: Size) -> Size {
  (beside, all) = (@bids_beside[feature], @entrants[feature].bids.size)
  if beside == all or (@choices[feature] is not none and not @has_leader(feature)) { return beside }
  if @is_hemmed_in(feature) { all } else { beside }
}

pub fn Board.is_in_the_way(self, conflict: Conflict, number: Size) -> Bool {
  conflict.takes(number, @choices[conflict.feature])
}

// Whether `Contest.settle` would find all of a name's bids beside its summit taken.
pub fn Board.is_hemmed_in(self, feature: Size) -> Bool {
  @conflicts.are_all_taken(feature, @bids_beside[feature], @choices, other => {
    @is_settled_before(other, feature)
  })
}

// Whether a name that's on the map has its turn before one that wishes for a leader.
fn Board.is_settled_before(self, other: Size, feature: Size) -> Bool {
  if @rank(other) != @rank(feature) { return @rank(other) > @rank(feature) }
  not @has_leader(other) or @choices[feature] is none or @made_at[other] < @made_at[feature]
}

// Takes a name off the map. A move does this at most once to each name, and before it places it.
// The move lasts until it's kept or undone.
pub fn Board.lift(edit self, feature: Size) {
  @undo_log.push((feature, @wish(feature)))
  @choices[feature] = none
}

pub fn Board.place(edit self, feature: Size, number: Size) {
  @clock += 1
  (@choices[feature], @made_at[feature]) = (number, @clock)
}

// Whether the current move has lifted a name.
pub fn Board.is_touched(self, feature: Size) -> Bool {
  @undo_log.any(((other, _)) => other == feature)
}

// Whether the current move has given a leader to a name that could stand beside its summit.
pub fn Board.has_needless_leader(self) -> Bool {
  @undo_log.any(((feature, _)) => @has_leader(feature) and not @is_hemmed_in(feature))
}

// Returns how much worse the current move has made the map look.
pub fn Board.added_cost(self) -> F64 {
  var added = 0.0
  for (feature, before) in @undo_log {
    added += @cost(feature, @choices[feature]) - @cost(feature, before.choice)
  }

  added
}

// Of two bids that cost the same, the first is better by a hair, so that luck doesn't decide.
fn Board.cost(self, feature: Size, choice: Choice) -> F64 {
  number = choice else return 0.0
  @entrants[feature].bids[number].cost + 1e-9 * F64(number)
}

pub fn Board.keep_move(edit self) {
  for (feature, _) in @undo_log { @moved.add(feature) }
  @undo_log.clear()
}

pub fn Board.undo_move(edit self) {
  for (feature, before) in @undo_log {
    (@choices[feature], @made_at[feature]) = (before.choice, before.made_at)
  }

  @undo_log.clear()
}

// Returns the names that have moved since the last call.
pub fn Board.take_moved(edit self) -> Set<Size> { replace(edit @moved, Set()) }
