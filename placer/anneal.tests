import random
import ./contest { Choice, Entrant }
import ./samples { bid, entrant }

fn annealed(entrants: List<Entrant>) -> List<Choice> {
  arrange(Contest.new(entrants), 100, 1).map(wish => wish.choice)
}

test "a major name steps aside to make room for a minor one" {
  expect annealed([entrant(9, [0, 50]), entrant(1, [5])]) == [1, 0]
}

test "a minor name goes if that lets two major ones fit" {
  expect annealed([entrant(9, [0, 50]), entrant(8, [5]), entrant(1, [55])]) == [1, 0, none]
}

test "a major name isn't traded for two minor ones" {
  expect annealed([entrant(2, [8]), entrant(1, [0]), entrant(1, [16])]) == [0, none, none]
}

test "among equals, two names are better than one" {
  expect annealed([entrant(1, [8]), entrant(1, [0]), entrant(1, [16])]) == [none, 0, 0]
}

test "a name gives up a little so that another gains a lot" {
  first = Entrant { rank: Rank { importance: 2 }, bids: [bid(0, 0.0), bid(50, 0.1)] }
  second = Entrant { rank: Rank { importance: 1 }, bids: [bid(5, 0.0), bid(90, 0.9)] }
  expect annealed([first, second]) == [1, 0]
}

test "a pin is never pushed, even by a more important name" {
  pin = Entrant { rank: Rank { is_pinned: true }, bids: [bid(0)] }
  expect annealed([pin, entrant(9, [5])]) == [0, none]
}

test "a name takes a leader for a greater name or an equal one, but not for a lesser one" {
  expect annealed([entrant(5, [0], [50]), entrant(9, [5])]) == [1, 0]
  expect annealed([entrant(5, [0], [50]), entrant(5, [5])]) == [1, 0]
  expect annealed([entrant(5, [0], [50]), entrant(1, [5])]) == [0, none]
}

test "a major name steps aside for a leader, but doesn't go for one" {
  expect annealed([entrant(9, [0, 50]), entrant(5, [], [5])]) == [1, 0]
  expect annealed([entrant(9, [0]), entrant(5, [], [5])]) == [0, none]
}

test "a minor name goes if that spares a greater one its leader" {
  entrants = [entrant(9, [0, 50]), entrant(5, [5], [90]), entrant(1, [55])]
  expect annealed(entrants) == [1, 0, none]
}

test "a name may have more than 64 bids" {
  crowded = entrant(5, [], List.filled_by(150, at => if at == 140 { 50 } else { 0 }))
  expect annealed([entrant(9, [5]), crowded, entrant(1, [55, 5, 90])]) == [0, 140, 2]
}

// Weighs the names that are shown so that one outweighs all of a lower importance.
fn worth(importance: Int) -> Int { Int(10).pow(importance) }

// Tries every arrangement.
fn best_worth(names: [(Int, List<Int>)], taken: List<Int>) -> Int {
  (importance, places) = names.first() else return 0
  var best = best_worth(names[1..], taken)
  for x in places {
    if taken.all(other => (other - x).abs() >= 10) {
      best = max(best, worth(importance) + best_worth(names[1..], taken + [x]))
    }
  }

  best
}

test "on small crowded maps, it keeps all the top names that fit, and nearly always the best set" {
  var misses = 0
  for seed in 0..2000 {
    var rng = random.new(seed)
    names =
      List.filled_by(8, _ => (rng.below(4), List.filled_by(1 + rng.below(3), _ => rng.below(70))))
    choices = annealed(names.map(((importance, places)) => entrant(importance, places)))

    var total = 0, taken = List<Int>()
    for at, (importance, places) in names {
      x = places[choices[at] else continue]
      expect taken.all(other => (other - x).abs() >= 10)
      taken.push(x)
      total += worth(importance)
    }

    best = best_worth(names, [])
    expect total / worth(3) == best / worth(3)
    if total != best { misses += 1 }
  }

  // Annealing isn't exhaustive, and a few maps need a longer chain of moves than it tries.
  expect misses <= 10
}

// Returns how many names are shown, and how many of those without a leader, from importance 3 down.
fn standing(entrants: [Entrant], choices: [Choice]) -> List<(Int, Int)> {
  var counts = List.filled(4, (0, 0))
  for feature, entrant in entrants {
    number = choices[feature] else continue
    edit count = counts[3 - entrant.rank.importance]
    count.0 += 1
    if entrant.bids[number].is_beside() { count.1 += 1 }
  }

  counts
}

fn any_entrants(count: Size, edit rng: random.Rng) -> List<Entrant> {
  List.filled_by(count, _ => {
    places = List.filled_by(rng.below(4), _ => rng.below(8 * count))
    entrant(rng.below(4), places, List.filled_by(rng.below(5), _ => rng.below(11 * count)))
  })
}

fn final_standing(entrants: List<Entrant>, sweeps: Size, seed: Int) -> List<(Int, Int)> {
  contest = Contest.new(entrants)
  standing(entrants, contest.settle(arrange(contest, sweeps, seed)))
}

test "on small crowded maps, lesser names cost greater ones no place, and give them no leader" {
  for seed in 0..1000 {
    var rng = random.new(seed)
    entrants = List.filled_by(8, _ => {
      places = List.filled_by(rng.below(3), _ => rng.below(70))
      entrant(rng.below(4), places, List.filled_by(rng.below(3), _ => rng.below(110)))
    })

    greater = entrants.filter(it => it.rank.importance >= 2)
    expect (seed, final_standing(entrants, 100, 1)[..2])
      == (seed, final_standing(greater, 100, 1)[..2])
  }
}

test "names do no worse for having lesser ones on the map, however long they anneal" (seed: u32) {
  var rng = random.new(seed)
  for sweeps in [0, 2, 30] {
    entrants = any_entrants(5 + rng.below(40), edit rng)
    full = final_standing(entrants, sweeps, seed)
    for least in 1..4 {
      greater = entrants.map(it => if it.rank.importance < least { entrant(0, []) } else { it })
      expect full[..4 - least] >= final_standing(greater, sweeps, seed)[..4 - least]
    }
  }
}

test "the contest grants every wish, and finds no room that the annealing left unused" (seed: u32) {
  var rng = random.new(seed)
  for sweeps in [0, 2, 30] {
    contest = Contest.new(any_entrants(5 + rng.below(40), edit rng))
    wishes = arrange(contest, sweeps, seed)
    expect contest.settle(wishes) == wishes.map(wish => wish.choice)
  }
}

test "no move costs a name its place, or gives it a leader, for the sake of lesser ones" (
  seed: u32,
) {
  var rng = random.new(seed)
  contest = Contest.new(List.filled_by(20, _ => {
    places = List.filled_by(rng.below(4), _ => rng.below(150))
    entrant(rng.below(4), places, List.filled_by(1 + rng.below(4), _ => rng.below(220)))
  }))

  var mover = Mover.new(contest, seed)
  for _ in 0..500 {
    (feature, before) = (rng.below(20), standing(contest.entrants, mover.board.choices))
    _ = mover.try_move(feature, rng.below(mover.board.bids_open(feature)), 100.0)
    expect standing(contest.entrants, mover.board.choices) >= before
  }
}
