// Finds an arrangement by simulated annealing. This module has the schedule, and moves.stet makes
// each move. What it returns is only a wish, which `Contest.settle` has the last word on, so a
// mistake here can't make names overlap.
//
// The ranks come onto the map one at a time, from the highest down. What happens to one doesn't
// depend on any lesser name, so the map passes through just the layout that it would have without
// them. From there on, no move makes those ranks do worse. That only keeps lesser names harmless if
// nothing is gained after the last rank is done, so there's no cooling of the whole map at the end,
// and each rank leaves wishes that `Contest.settle` would grant as they are.

import ./board { Board }
import ./contest { Contest, Rank, Wish }
import ./moves { Mover }

// At first a name often takes a spot that's much worse, and by the end it hardly ever does.
const first_temperature = 0.6
const last_temperature = 0.02

// A name that's left out or has a leader is cooled with up to this many that may be the cause.
const max_neighbors = 8

// After cooling, names go on moving to better bids for at most this many rounds.
const max_improving_rounds = 10

// Returns wishes that don't overlap, apart from pins. Each cooling offers each of its names one
// move in each sweep.
pub fn arrange(contest: Contest, sweeps: Size, seed: Int) -> List<Wish> {
  var mover = Mover.new(contest, seed), unpinned = List<Size>()
  for feature, entrant in contest.entrants {
    if not entrant.rank.is_pinned and not entrant.bids.is_empty() { unpinned.push(feature) }
  }

  unpinned.sort_with((a, b) => contest.entrants[a].rank > contest.entrants[b].rank)
  for equals in unpinned.chunks_by(feature => contest.entrants[feature].rank) {
    admit(edit mover, equals, sweeps)
  }

  List.filled_by(contest.entrants.size, feature => mover.board.wish(feature))
}

// Brings the names of one rank onto the map.
fn admit(edit mover: Mover, equals: [Size], sweeps: Size) {
  for feature in equals { mover.let_in(feature) }

  names = names_to_cool(mover.board, equals)
  cool(edit mover, names, sweeps)
  push_for_better_bids(edit mover, names)
  hand_out_freed_room(edit mover, mover.board.rank(equals[0]))
}

fn names_to_cool(board: Board, equals: [Size]) -> List<Size> {
  var names = Set.of(equals)
  for feature in equals {
    if board.could_gain(feature) { names.extend(neighbors(board, feature)) }
  }

  names.keys()
}

// Returns a name, those that are on its bids, those that are on theirs, and so on.
fn neighbors(board: Board, feature: Size) -> List<Size> {
  var found: List<Size> = [feature], next = 0
  while next < found.size {
    for other in board.conflicts.contenders(found[next], board.choices) {
      if board.rank(other) < board.rank(feature) or board.rank(other).is_pinned { continue }
      found.push_unique(other)
      if found.size > max_neighbors { return found }
    }

    next += 1
  }

  found
}

fn cool(edit mover: Mover, names: [Size], sweeps: Size) {
  for sweep in 0..sweeps {
    cooled = F64(sweep) / F64(sweeps)
    temperature = first_temperature * (last_temperature / first_temperature).pow(cooled)
    for feature in names { mover.try_random_move(feature, temperature) }
  }
}

// Has the names that were cooled try each of their better bids, even those that others are on,
// until nothing improves.
fn push_for_better_bids(edit mover: Mover, names: [Size]) {
  for _ in 0..max_improving_rounds {
    var has_improved = false
    for feature in names {
      if push_for_a_better_bid(edit mover, feature) { has_improved = true }
    }

    if not has_improved { return }
  }
}

// Returns whether the name took one.
fn push_for_a_better_bid(edit mover: Mover, feature: Size) -> Bool {
  for number in 0..(mover.board.choices[feature] else mover.board.bids_open(feature)) {
    if mover.try_move(feature, number, 0.0) { return true }
  }

  false
}

// Hands the room that moves have freed to any names of at least this rank, whether or not they were
// cooled. It ends, since the last rounds only let names in, and each of those outranks all that it
// displaces.
fn hand_out_freed_room(edit mover: Mover, least: Rank) {
  var round = 0
  loop {
    moved = mover.take_moved()
    if moved.is_empty() { return }
    for feature in disturbed(mover.board, moved, least) {
      match mover.board.choices[feature] {
        none => mover.let_in(feature)
        some(now) => if round < max_improving_rounds { take_freed_bid(edit mover, feature, now) }
      }
    }

    round += 1
  }
}

// Returns the names that have moved and their rivals, from the highest rank down to this one.
fn disturbed(board: Board, take moved: Set<Size>, least: Rank) -> List<Size> {
  var found = moved
  for feature in found.keys() { board.conflicts.add_rivals(feature, edit found) }

  var names = found.keys().filter(it => board.rank(it) >= least and not board.rank(it).is_pinned)
  names.sort_by(feature => (board.rank(feature), -feature))
  names.reversed()
}

// Moves a name to a better bid than the one that it has now, but only if nobody is on that.
fn take_freed_bid(edit mover: Mover, feature: Size, now: Size) {
  for number in mover.board.conflicts.some_free_bids(feature, now, mover.board.choices) {
    if mover.try_move(feature, number, 0.0) { return }
  }
}
