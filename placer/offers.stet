// Chooses which of a name's places it's offered, or says why it has none.

import ./geometry { Rect }
import ./label { Leader }
import ./leaders
import ./pixels
import ./scene {
  Obstacle, Scene, comes_within, doubtful_distance, is_apart, is_in_the_clear, is_rival_within,
}
import ./sheet { Feature, Name, Pose, Sheet }
import ./spots { Lack, Spot, are_lined_up, closer_places, is_lined_up, places }

// A name's spots, or else why it has none. Those with a leader come last, and otherwise the
// cheapest come first.
pub type Offer = spots(List<Spot>) | lacking(Lack)

// Whether a feature's name may be drawn in this rectangle.
pub spec fn is_allowed(scene: Scene, feature: Size, rect: Rect) -> Bool {
  require feature < scene.sheet.features.size

  sheet = scene.sheet
  is_in_the_clear(sheet, rect)
    and is_beside(sheet, rect, sheet.features[feature])
    and is_apart(sheet.features, feature, rect, 2.0 * sheet.gap + rect.half_height)
    and (sheet.pixel_for(sheet.features[feature].shape) is none
      or is_apart(sheet.features, feature, rect, scene.room_once_moved(feature, rect)))
    and not (sheet.features[feature].shape is :peak(_) and scene.lies_along_trails(rect, sheet.gap))
}

// Whether a peak's name may be drawn in this pose, with this leader.
pub spec fn is_allowed_with(
  scene: Scene,
  feature: Size,
  name: Name,
  pose: Pose,
  leader: Leader,
) -> Bool {
  require feature < scene.sheet.features.size

  sheet = scene.sheet
  (own, rect) = (sheet.features[feature], name.rect_at(pose))
  leaders.is_proper(sheet, own.shape, name, pose, leader)
    and is_in_the_clear(sheet, rect)
    and not comes_within(rect, own, sheet.gap / 2.0)
    and is_apart(sheet.features, feature, rect, 2.0 * (sheet.gap + rect.half_height))
    and not scene.lies_along_trails(rect, sheet.gap)
    and own.shape is :peak(peak)
    and is_apart(sheet.features, feature, leader.carried_to(peak.at), sheet.gap)
    and (every area in sheet.keep_clear { not leader.rect().touches_polygon(area.outline) })
    and not scene.follows_trails(leader.rect())
}

pub spec fn is_allowed_at(scene: Scene, feature: Size, name: Name, spot: Spot) -> Bool {
  require feature < scene.sheet.features.size

  match spot.leader {
    none => is_allowed(scene, feature, name.rect_at(spot.pose))
    some(leader) => is_allowed_with(scene, feature, name, spot.pose, leader)
  }
}

// Whether a name stands more than half the gap from its feature, and at most the gap, with a
// hundredth of its height to spare for rounding. One that's lined up may be a pixel's diagonal
// farther.
spec fn is_beside(sheet: Sheet, rect: Rect, own: Feature) -> Bool {
  comes_within(rect, own, farthest_beside(sheet, rect, own))
    and not comes_within(rect, own, sheet.gap / 2.0)
}

pub spec fn farthest_beside(sheet: Sheet, rect: Rect, own: Feature) -> F64 {
  near = sheet.gap + rect.half_height / 50.0
  if own.shape is :peak(_) and sheet.pixel is some(pixel) {
    near + 1.4142135623730951 * pixel
  } else {
    near
  }
}

// Whether an obstacle keeps a feature's name off a spot.
pub spec fn rules_out(
  scene: Scene,
  feature: Size,
  name: Name,
  spot: Spot,
  obstacle: Obstacle,
) -> Bool {
  require feature < scene.sheet.features.size

  sheet = scene.sheet
  rect = name.rect_at(spot.pose)
  if scene.is_obstacle(feature, rect, sheet.gap, obstacle) { return true }
  if spot.leader is some(leader) {
    return leaders.is_obstacle(scene, feature, rect, leader, obstacle)
      or (obstacle is :own_feature
        and not leaders.is_proper(sheet, sheet.features[feature].shape, name, spot.pose, leader))
  }

  match obstacle {
    :own_feature => not is_beside(sheet, rect, sheet.features[feature])
    :neighbor(other) if sheet.pixel_for(sheet.features[feature].shape) is not none =>
      is_rival_within(sheet.features, feature, other, rect, scene.room_once_moved(feature, rect))
    :neighbor(other) => spot.sway != 0.0
      and is_rival_within(sheet.features, feature, other, rect, 2.0 * sheet.gap + spot.sway)
    :edge | :clear_area(_) => false
  }
}

pub spec fn is_clear(scene: Scene, feature: Size, name: Name, spot: Spot) -> Bool {
  require feature < scene.sheet.features.size

  every obstacle: Obstacle { not rules_out(scene, feature, name, spot, obstacle) }
}

// Unless a trail bends away from it, a name needs no more than an allowed place.
pub proof fn allowed_is_clear(scene: Scene, feature: Size, name: Name, spot: Spot) {
  require feature < scene.sheet.features.size
  require spot.sway == 0.0, spot.leader is none, is_allowed(scene, feature, name.rect_at(spot.pose))

  claim is_clear(scene, feature, name, spot)
}

spec fn is_ruled_out_by(
  scene: Scene,
  feature: Size,
  name: Name,
  spot: Spot,
  obstacles: [Obstacle],
) -> Bool {
  require feature < scene.sheet.features.size

  any obstacle in obstacles { rules_out(scene, feature, name, spot, obstacle) }
}

// Whether each place has one of these obstacles in its way, and each of them is in some place's
// way.
pub spec fn are_blocked(
  scene: Scene,
  feature: Size,
  name: Name,
  groups: [List<Spot>],
  obstacles: [Obstacle],
) -> Bool {
  require feature < scene.sheet.features.size

  (every group in groups {
    every spot in group { is_ruled_out_by(scene, feature, name, spot, obstacles) }
  })
    and every obstacle in obstacles {
      any group in groups {
        any spot in group { rules_out(scene, feature, name, spot, obstacle) }
      }
    }
}

// A name is due its usual places, and if none of them is clear or it's cramped, those in between as
// well. Then come any with a leader. That doesn't depend on the other names, so a lesser one can't
// change what a greater one is offered.
pub spec fn groups_due(
  scene: Scene,
  feature: Size,
  name: Name,
  usual: [List<Spot>],
) -> [List<Spot>] {
  require feature < scene.sheet.features.size

  has_clear = any group in usual {
    any place in group { is_clear(scene, feature, name, place) }
  }

  shape = scene.sheet.features[feature].shape
  needs_closer_look = not has_clear or is_cramped(scene, feature, name)
  closer = if needs_closer_look { closer_places(scene.sheet, shape, name) } else { [] }
  usual + (closer + leaders.places(scene, feature, name).map(it => [it]))
}

// Whether a peak has under two usual places that are clear, and so no way to fit around other
// names.
fn is_cramped(scene: Scene, feature: Size, name: Name) -> Bool {
  require feature < scene.sheet.features.size

  shape = scene.sheet.features[feature].shape
  if shape is :trail(_) { return false }
  :groups(usual) = places(scene.sheet, shape, name) else return false

  var clear = 0
  for group in usual {
    clear += group.count(
      spot => obstacles_at(scene, feature, name, spot, is_brief: true).is_empty()
    )
    if clear >= 2 { return false }
  }

  true
}

// Whether an offer withholds nothing, and gives the true reason if it has no spot.
pub spec fn is_full(scene: Scene, feature: Size, name: Name, offer: Offer) -> Bool {
  require feature < scene.sheet.features.size

  shape = scene.sheet.features[feature].shape
  places(scene.sheet, shape, name) returns _ and match places(scene.sheet, shape, name) {
    :nowhere(lack) => offer is :lacking(given) and given == lack
    :groups(usual) =>
      is_best_of(scene, feature, name, groups_due(scene, feature, name, usual), offer)
  }
}

pub spec fn is_best_of(
  scene: Scene,
  feature: Size,
  name: Name,
  groups: [List<Spot>],
  offer: Offer,
) -> Bool {
  require feature < scene.sheet.features.size

  match offer {
    :lacking(lack) =>
      lack is :blocked(obstacles) and are_blocked(scene, feature, name, groups, obstacles)
    :spots(spots) => not spots.is_empty()
      and (every group in groups { is_served(scene, feature, name, group, spots) })
      and every spot in spots {
        any group in groups { is_clear_in(scene, feature, name, group, spot) }
      }
  }
}

// Whether a group has no clear place, or has one among these spots.
spec fn is_served(scene: Scene, feature: Size, name: Name, group: [Spot], spots: [Spot]) -> Bool {
  require feature < scene.sheet.features.size

  (every place in group { not is_clear(scene, feature, name, place) })
    or any spot in spots { is_clear_in(scene, feature, name, group, spot) }
}

spec fn is_clear_in(scene: Scene, feature: Size, name: Name, group: [Spot], spot: Spot) -> Bool {
  require feature < scene.sheet.features.size

  any place in group {
    identical((place.pose, place.leader), (spot.pose, spot.leader))
      and is_clear(scene, feature, name, place)
  }
}

// Returns the spots where this feature's name may go, whatever the other names do.
pub fn offer_for(scene: Scene, feature: Size, name: Name) -> Offer {
  require feature < scene.sheet.features.size

  claim is_full(scene, feature, name, result)
  claim if scene.sheet.features[feature].shape is :peak(_) and result is :spots(spots) {
    every spot in spots { is_lined_up(scene.sheet, name, spot.pose) }
  }

  claim if result is :spots(spots) {
    not spots.is_empty() and every spot in spots { is_allowed_at(scene, feature, name, spot) }
  }

  shape = scene.sheet.features[feature].shape
  match places(scene.sheet, shape, name) {
    :nowhere(lack) => :lacking(lack)
    :groups(usual) => {
      offer = best_of(scene, feature, name, usual)
      needs_closer_look = offer is :lacking(_) or is_cramped(scene, feature, name)
      further = further_groups(scene, feature, name, needs_closer_look)
      prove identical(groups_due(scene, feature, name, usual), usual + further)
      if further.is_empty() { offer } else { best_of(scene, feature, name, usual + further) }
    }
  }
}

fn further_groups(
  scene: Scene,
  feature: Size,
  name: Name,
  needs_closer_look: Bool,
) -> List<List<Spot>> {
  require feature < scene.sheet.features.size

  claim if scene.sheet.features[feature].shape is :peak(_) {
    are_lined_up(scene.sheet, name, result)
  }

  shape = scene.sheet.features[feature].shape
  closer = if needs_closer_look { closer_places(scene.sheet, shape, name) } else { [] }
  closer + leaders.places(scene, feature, name).map(place => [place])
}

fn best_of(scene: Scene, feature: Size, name: Name, groups: [List<Spot>]) -> Offer {
  require feature < scene.sheet.features.size

  claim is_best_of(scene, feature, name, groups, result)
  claim if result is :spots(spots) {
    every spot in spots { is_allowed_at(scene, feature, name, spot) }
  }

  var spots = List<Spot>(), in_the_way = Set<Obstacle>()
  for at, group in groups {
    invariant every spot in spots { is_allowed_at(scene, feature, name, spot) }
    invariant every spot in spots {
      any earlier in groups { is_clear_in(scene, feature, name, earlier, spot) }
    }

    invariant every done in 0..at { is_served(scene, feature, name, groups[done], spots) }
    invariant if spots.is_empty() {
      every done in 0..at {
        every place in groups[done] {
          is_ruled_out_by(scene, feature, name, place, in_the_way.keys())
        }
      }
    }

    invariant every obstacle: Obstacle {
      if in_the_way.has(obstacle) {
        any earlier in groups {
          any place in earlier { rules_out(scene, feature, name, place, obstacle) }
        }
      }
    }

    spot = first_clear(scene, feature, name, group, edit in_the_way) else continue
    cost = spot.cost + scene.clutter(feature, name.rect_at(spot.pose))
    spots.push(Spot { ..spot, cost: max(cost, least_cost_after(spots, spot)) })
  }

  if spots.is_empty() { return :lacking(:blocked(in_the_way.keys())) }
  :spots(spots.sorted_by(spot => (spot.leader is not none, spot.cost)))
}

// A spot costs more than a nearer pixel of the same place, whatever their clutter, so that a name
// only has it when the nearer one is taken.
fn least_cost_after(earlier: [Spot], spot: Spot) -> F64 {
  last = earlier.last() else return 0.0
  if spot.moved_from is not none and spot.moved_from == last.moved_from {
    last.cost + 0.01
  } else {
    0.0
  }
}

// Once a reason has this many obstacles, each further place adds only one. On a zoomed-out map, a
// place has hundreds.
const long_reason = 8

// Also notes what's in the way of the places that it passes over.
fn first_clear(
  scene: Scene,
  feature: Size,
  name: Name,
  group: [Spot],
  edit in_the_way: Set<Obstacle>,
) -> Spot? {
  require feature < scene.sheet.features.size

  claim if result is some(spot) {
    is_clear_in(scene, feature, name, group, spot) and is_allowed_at(scene, feature, name, spot)
  } else {
    every place in group {
      is_ruled_out_by(scene, feature, name, place, in_the_way.keys())
    }
  }

  claim every obstacle: Obstacle {
    if (old in_the_way).has(obstacle) { in_the_way.has(obstacle) }
  }

  claim every obstacle: Obstacle {
    if in_the_way.has(obstacle) {
      (old in_the_way).has(obstacle)
        or any place in group { rules_out(scene, feature, name, place, obstacle) }
    }
  }

  for at, spot in group {
    invariant every done in 0..at {
      is_ruled_out_by(scene, feature, name, group[done], in_the_way.keys())
    }

    obstacles = obstacles_at(scene, feature, name, spot, is_brief: in_the_way.size >= long_reason)
    if obstacles.is_empty() { return spot }
    add_to_reason(edit in_the_way, obstacles)
  }

  none
}

fn add_to_reason(edit reason: Set<Obstacle>, obstacles: [Obstacle]) {
  require not obstacles.is_empty()

  claim reason.has(obstacles[0])
  claim every obstacle: Obstacle {
    if (old reason).has(obstacle) { reason.has(obstacle) }
  }

  claim every obstacle: Obstacle {
    if reason.has(obstacle) { (old reason).has(obstacle) or obstacles.has(obstacle) }
  }

  for obstacle in obstacles {
    reason.add(obstacle)
    if reason.size >= long_reason { break }
  }
}

// With `is_brief`, it stops at the first rival that it finds.
fn obstacles_at(
  scene: Scene,
  feature: Size,
  name: Name,
  spot: Spot,
  is_brief: Bool,
) -> List<Obstacle> {
  require feature < scene.sheet.features.size

  claim if result.is_empty() {
    is_clear(scene, feature, name, spot) and is_allowed_at(scene, feature, name, spot)
  }

  claim every obstacle in result { rules_out(scene, feature, name, spot, obstacle) }

  rect = name.rect_at(spot.pose)
  if is_brief
      and scene.first_rival_near(feature, rect, doubtful_distance(rect, scene.sheet.gap))
        is some(rival) {
    return [:neighbor(rival)]
  }

  obstacles = scene.obstacles(feature, rect, scene.sheet.gap)
  if spot.leader is some(leader) {
    shape = scene.sheet.features[feature].shape
    if not leaders.is_proper(scene.sheet, shape, name, spot.pose, leader) { return [:own_feature] }
    return obstacles + leaders.obstacles(scene, feature, rect, leader)
  }

  if not obstacles.is_empty() { return obstacles }

  pixel = scene.sheet.pixel_for(scene.sheet.features[feature].shape)
  var reach = scene.sheet.gap + rect.half_height / 50.0
  if pixel is some(size) { reach += pixels.diagonal * size }

  // Rounding can part a name from its feature, if the name is tiny and its coordinates are huge.
  if not scene.is_within(feature, rect, reach) { return [:own_feature] }

  if pixel is not none { return scene.rivals_once_moved(feature, rect) }
  if spot.sway == 0.0 { return [] }

  // A name has to be nearest its own trail even where that has bent away.
  scene.rivals_near(feature, rect, 2.0 * scene.sheet.gap + spot.sway)
}
