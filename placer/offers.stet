// Chooses which of a name's places it's offered, or says why it has none.

part specs/offers

import ./judge { is_allowed_at, is_clear, is_ruled_out_by, rules_out }
import ./leaders
import ./scene { Obstacle, Scene }
import ./sheet { Name, Shape }
import ./spots { Lack, Spot, are_lined_up, closer_places, is_lined_up, places }

// A name's spots, or else why it has none. Those with a leader come last, and otherwise the
// cheapest come first.
pub type Offer = spots(List<Spot>) | lacking(Lack)

// Returns the spots where this feature's name may go, whatever the other names do.
pub fn offer_for(scene: Scene, feature: Size, name: Name) -> Offer {
  require feature < scene.sheet.features.size

  claim is_full(scene, feature, name, result)
  claim if scene.sheet.features[feature].shape is :peak(_) and result is :spots(spots) {
    every spot in spots { is_lined_up(scene.sheet, name, spot.pose) }
  }

  claim if result is :spots(spots) {
    not spots.is_empty() and every spot in spots { is_allowed_at(scene, feature, name, spot) }
  }

  shape = scene.sheet.features[feature].shape
  usual = match places(scene.sheet, shape, name) {
    :nowhere(lack) => return :lacking(lack)
    :groups(groups) => groups
  }

  var spots = List<Spot>(), in_the_way = Set<Obstacle>()
  add_spots(scene, feature, name, usual, edit spots, edit in_the_way)
  further = further_groups(scene, feature, name, spots.size < enough_spots(shape))
  prove identical(groups_due(scene, feature, name, usual), usual + further)
  add_spots(scene, feature, name, further, edit spots, edit in_the_way)

  // What was in the way of the usual places is still listed.
  prove if spots.is_empty() {
    every group in usual {
      every place in group {
        is_ruled_out_by(scene, feature, name, place, in_the_way.keys())
      }
    }
  }

  prove if spots.is_empty() {
    are_blocked(scene, feature, name, usual + further, in_the_way.keys())
  }

  if spots.is_empty() { return :lacking(:blocked(in_the_way.keys())) }
  :spots(spots.sorted_by(spot => (spot.leader is not none, spot.cost)))
}

// How many usual spots spare a name the closer look. A peak with just one would have no way to fit
// around other names.
fn enough_spots(shape: Shape) -> Int {
  if shape is :peak(_) { 2 } else { 1 }
}

fn further_groups(
  scene: Scene,
  feature: Size,
  name: Name,
  needs_closer_look: Bool,
) -> List<List<Spot>> {
  require feature < scene.sheet.features.size

  claim if scene.sheet.features[feature].shape is :peak(_) {
    are_lined_up(scene.sheet, name, result)
  }

  shape = scene.sheet.features[feature].shape
  closer = if needs_closer_look { closer_places(scene.sheet, shape, name) } else { [] }
  closer + leaders.places(scene, feature, name).map(place => [place])
}

// Adds the first clear place of each group, and notes what's in the way of those before it.
fn add_spots(
  scene: Scene,
  feature: Size,
  name: Name,
  groups: [List<Spot>],
  edit spots: List<Spot>,
  edit in_the_way: Set<Obstacle>,
) {
  require feature < scene.sheet.features.size

  claim spots.size == old spots.size + groups.count(it => has_clear(scene, feature, name, it))
  claim identical(spots[..old spots.size], old spots)
  claim every group in groups { is_served(scene, feature, name, group, spots) }
  claim every at in old spots.size..spots.size {
    is_allowed_at(scene, feature, name, spots[at])
      and any group in groups { is_clear_in(scene, feature, name, group, spots[at]) }
  }

  claim if spots.is_empty() {
    every group in groups {
      every place in group {
        is_ruled_out_by(scene, feature, name, place, in_the_way.keys())
      }
    }
  }

  claim every obstacle: Obstacle {
    if (old in_the_way).has(obstacle) { in_the_way.has(obstacle) }
  }

  claim every obstacle: Obstacle {
    if in_the_way.has(obstacle) {
      (old in_the_way).has(obstacle) or any group in groups {
        any place in group { rules_out(scene, feature, name, place, obstacle) }
      }
    }
  }

  for group in groups {
    spot = first_clear(scene, feature, name, group, edit in_the_way) else continue
    cost = spot.cost + scene.clutter(feature, name.rect_at(spot.pose))
    spots.push(Spot { ..spot, cost: max(cost, least_cost_after(spots, spot)) })
  }
}

// A spot costs more than a nearer pixel of the same place, whatever their clutter, so that a name
// only has it when the nearer one is taken.
fn least_cost_after(earlier: [Spot], spot: Spot) -> F64 {
  last = earlier.last() else return 0.0
  if spot.moved_from is not none and spot.moved_from == last.moved_from {
    last.cost + 0.01
  } else {
    0.0
  }
}

// Also notes what's in the way of the places that it passes over.
fn first_clear(
  scene: Scene,
  feature: Size,
  name: Name,
  group: [Spot],
  edit in_the_way: Set<Obstacle>,
) -> Spot? {
  require feature < scene.sheet.features.size

  claim if result is some(spot) {
    is_clear_in(scene, feature, name, group, spot) and is_allowed_at(scene, feature, name, spot)
  } else {
    every place in group {
      is_ruled_out_by(scene, feature, name, place, in_the_way.keys())
    }
  }

  claim every obstacle: Obstacle {
    if (old in_the_way).has(obstacle) { in_the_way.has(obstacle) }
  }

  claim every obstacle: Obstacle {
    if in_the_way.has(obstacle) {
      (old in_the_way).has(obstacle)
        or any place in group { rules_out(scene, feature, name, place, obstacle) }
    }
  }

  for at, spot in group {
    invariant every done in 0..at {
      is_ruled_out_by(scene, feature, name, group[done], in_the_way.keys())
    }

    if judge.try_place(scene, feature, name, spot, edit in_the_way) { return spot }
  }

  none
}
