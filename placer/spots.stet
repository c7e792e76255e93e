// Proposes the places where a name could go.

import math { tau }
import ./geometry { Bounds, Point, Rect }
import ./scene { Obstacle, Scene, comes_within, is_apart, is_in_the_clear, is_rival_within }
import ./sheet { Feature, Name, Peak, Pose, Shape, Sheet, Trail }
import ./stretches { Stretch }

// A place for a name. Its cost is 0 if it's ideal, and about 1 if it's poor. A trail bends
// away from its name by `sway`.
pub data Spot { pose: Pose, cost: F64, sway: F64 = 0.0 }

// Why a name has no spot at all.
pub type Lack =
  // Its feature lies outside the frame.
  | off_the_map
  // No run of its trail inside the frame is as long as the name.
  | too_short
  // Its trail has no stretch that's straight enough.
  | too_winding
  // Every place that was tried has one of these in the way.
  | blocked(List<Obstacle>)

// A name's spots, with the cheapest first, or else why it has none.
pub type Offer = spots(List<Spot>) | lacking(Lack)

// Whether a feature's name may be drawn in this rectangle.
pub spec fn is_allowed(scene: Scene, feature: Size, rect: Rect) -> Bool {
  require feature < scene.sheet.features.size

  sheet = scene.sheet
  is_in_the_clear(sheet, rect)
    and is_beside(rect, sheet.features[feature], sheet.gap)
    and is_apart(sheet.features, feature, rect, 2.0 * sheet.gap + rect.half_height)
    and not (sheet.features[feature].shape is :peak(_) and scene.lies_along_trails(rect, sheet.gap))
}

// Whether a name stands more than half the gap from its feature, and at most the gap, with a
// hundredth of its height to spare for rounding.
spec fn is_beside(rect: Rect, own: Feature, gap: F64) -> Bool {
  comes_within(rect, own, gap + rect.half_height / 50.0) and not comes_within(rect, own, gap / 2.0)
}

// Whether an obstacle keeps a feature's name off a spot.
pub spec fn rules_out(
  scene: Scene,
  feature: Size,
  name: Name,
  spot: Spot,
  obstacle: Obstacle,
) -> Bool {
  require feature < scene.sheet.features.size

  sheet = scene.sheet
  rect = name.rect_at(spot.pose)
  scene.is_obstacle(feature, rect, sheet.gap, obstacle) or match obstacle {
    :own_feature => not is_beside(rect, sheet.features[feature], sheet.gap)
    :neighbor(other) => spot.sway != 0.0
      and is_rival_within(sheet.features, feature, other, rect, 2.0 * sheet.gap + spot.sway)
    :edge | :clear_area(_) => false
  }
}

pub spec fn is_clear(scene: Scene, feature: Size, name: Name, spot: Spot) -> Bool {
  require feature < scene.sheet.features.size

  every obstacle: Obstacle { not rules_out(scene, feature, name, spot, obstacle) }
}

spec fn is_ruled_out_by(
  scene: Scene,
  feature: Size,
  name: Name,
  spot: Spot,
  obstacles: [Obstacle],
) -> Bool {
  require feature < scene.sheet.features.size

  any obstacle in obstacles { rules_out(scene, feature, name, spot, obstacle) }
}

// Whether each place has one of these obstacles in its way, and each of them is in some place's
// way.
pub spec fn are_blocked(
  scene: Scene,
  feature: Size,
  name: Name,
  groups: [List<Spot>],
  obstacles: [Obstacle],
) -> Bool {
  require feature < scene.sheet.features.size

  (every group in groups {
    every spot in group { is_ruled_out_by(scene, feature, name, spot, obstacles) }
  })
    and every obstacle in obstacles {
      any group in groups {
        any spot in group { rules_out(scene, feature, name, spot, obstacle) }
      }
    }
}

// Whether an offer withholds nothing, and gives the true reason if it has no spot.
pub spec fn is_full(scene: Scene, feature: Size, name: Name, offer: Offer) -> Bool {
  require feature < scene.sheet.features.size

  match places(scene.sheet, scene.sheet.features[feature].shape, name) {
    :nowhere(lack) => offer is :lacking(given) and given == lack
    :groups(groups) => is_best_of(scene, feature, name, groups, offer)
  }
}

spec fn is_best_of(
  scene: Scene,
  feature: Size,
  name: Name,
  groups: [List<Spot>],
  offer: Offer,
) -> Bool {
  require feature < scene.sheet.features.size

  match offer {
    :lacking(lack) =>
      lack is :blocked(obstacles) and are_blocked(scene, feature, name, groups, obstacles)
    :spots(spots) => not spots.is_empty()
      and (every group in groups { is_served(scene, feature, name, group, spots) })
      and every spot in spots {
        any group in groups { is_clear_in(scene, feature, name, group, spot.pose) }
      }
  }
}

// Whether a group has no clear place, or has one among these spots.
spec fn is_served(scene: Scene, feature: Size, name: Name, group: [Spot], spots: [Spot]) -> Bool {
  require feature < scene.sheet.features.size

  (every place in group { not is_clear(scene, feature, name, place) })
    or any spot in spots { is_clear_in(scene, feature, name, group, spot.pose) }
}

spec fn is_clear_in(scene: Scene, feature: Size, name: Name, group: [Spot], pose: Pose) -> Bool {
  require feature < scene.sheet.features.size

  any place in group {
    identical(place.pose, pose) and is_clear(scene, feature, name, place)
  }
}

// Returns the spots where this feature's name may go, whatever the other names do.
pub fn offer(scene: Scene, feature: Size, name: Name) -> Offer {
  require feature < scene.sheet.features.size

  claim is_full(scene, feature, name, result)
  claim if result is :spots(spots) {
    not spots.is_empty()
      and every spot in spots { is_allowed(scene, feature, name.rect_at(spot.pose)) }
  }

  match places(scene.sheet, scene.sheet.features[feature].shape, name) {
    :nowhere(lack) => :lacking(lack)
    :groups(groups) => best_of(scene, feature, name, groups)
  }
}

// The places to try a name in. Each group offers its first that's clear.
pub type Places = groups(List<List<Spot>>) | nowhere(Lack)

pub fn places(sheet: Sheet, shape: Shape, name: Name) -> Places {
  groups = match shape {
    :peak(peak) => around_peak(sheet, peak, name)
    :trail(trail) => along_trail(sheet, trail, name)
  } catch lack {
    return :nowhere(lack)
  }

  :groups(groups)
}

fn best_of(scene: Scene, feature: Size, name: Name, groups: [List<Spot>]) -> Offer {
  require feature < scene.sheet.features.size

  claim is_best_of(scene, feature, name, groups, result)
  claim if result is :spots(spots) {
    every spot in spots { is_allowed(scene, feature, name.rect_at(spot.pose)) }
  }

  var spots = List<Spot>(), in_the_way = Set<Obstacle>()
  for at, group in groups {
    invariant every spot in spots { is_allowed(scene, feature, name.rect_at(spot.pose)) }
    invariant every spot in spots {
      any earlier in groups { is_clear_in(scene, feature, name, earlier, spot.pose) }
    }

    invariant every done in 0..at { is_served(scene, feature, name, groups[done], spots) }
    invariant if spots.is_empty() {
      every done in 0..at {
        every place in groups[done] {
          is_ruled_out_by(scene, feature, name, place, in_the_way.keys())
        }
      }
    }

    invariant every obstacle: Obstacle {
      if in_the_way.has(obstacle) {
        any earlier in groups {
          any place in earlier { rules_out(scene, feature, name, place, obstacle) }
        }
      }
    }

    spot = first_clear(scene, feature, name, group, edit in_the_way) else continue
    spots.push(Spot { ..spot, cost: spot.cost + scene.clutter(feature, name.rect_at(spot.pose)) })
  }

  if spots.is_empty() { return :lacking(:blocked(in_the_way.keys())) }
  :spots(spots.sorted_by(spot => spot.cost))
}

// Also notes what's in the way of the places that it passes over.
fn first_clear(
  scene: Scene,
  feature: Size,
  name: Name,
  group: [Spot],
  edit in_the_way: Set<Obstacle>,
) -> Spot? {
  require feature < scene.sheet.features.size

  claim if result is some(spot) {
    is_clear_in(scene, feature, name, group, spot.pose)
      and is_allowed(scene, feature, name.rect_at(spot.pose))
  } else {
    every place in group {
      is_ruled_out_by(scene, feature, name, place, in_the_way.keys())
    }
  }

  claim every obstacle: Obstacle {
    if (old in_the_way).has(obstacle) { in_the_way.has(obstacle) }
  }

  claim every obstacle: Obstacle {
    if in_the_way.has(obstacle) {
      (old in_the_way).has(obstacle)
        or any place in group { rules_out(scene, feature, name, place, obstacle) }
    }
  }

  for at, spot in group {
    invariant every done in 0..at {
      is_ruled_out_by(scene, feature, name, group[done], in_the_way.keys())
    }

    obstacles = obstacles_at(scene, feature, name, spot)
    if obstacles.is_empty() { return spot }
    in_the_way.extend(obstacles)
  }

  none
}

fn obstacles_at(scene: Scene, feature: Size, name: Name, spot: Spot) -> List<Obstacle> {
  require feature < scene.sheet.features.size

  claim if result.is_empty() {
    is_clear(scene, feature, name, spot) and is_allowed(scene, feature, name.rect_at(spot.pose))
  }

  claim every obstacle in result { rules_out(scene, feature, name, spot, obstacle) }

  rect = name.rect_at(spot.pose)
  obstacles = scene.obstacles(feature, rect, scene.sheet.gap)
  if not obstacles.is_empty() { return obstacles }

  // Rounding can part a name from its feature, if the name is tiny and its coordinates are huge.
  if not scene.is_within(feature, rect, scene.sheet.gap + rect.half_height / 50.0) {
    return [:own_feature]
  }

  if spot.sway == 0.0 { return [] }

  // A name has to be nearest its own trail even where that has bent away.
  scene.rivals_near(feature, rect, 2.0 * scene.sheet.gap + spot.sway)
}

// The cost of each direction from a summit, clockwise from the right. As in printed maps, the upper
// right is best, the right is better than the left, and above is better than below.
const direction_costs = [
  0.10, 0.20, 0.15, 0.35, 0.40, 0.55, 0.45, 0.50, 0.35, 0.40, 0.25, 0.30, 0.20, 0.15, 0.00, 0.10,
]

// A name that's straight above or below its summit may also slide by these shares of its width, to
// fit between the neighbors.
const slides = [-0.375, -0.25, -0.125, 0.125, 0.25, 0.375]

// Returns level spots all around a summit, each in a group of its own.
fn around_peak(sheet: Sheet, peak: Peak, name: Name) -> List<List<Spot>> {
  if not sheet.frame.covers(Bounds.around(peak.at, 0.0, 0.0)) { fail Lack.off_the_map }

  var groups = List<List<Spot>>()
  for step, cost in direction_costs {
    turn = tau * F64(step) / F64(direction_costs.size)
    direction = Point { x: turn.cos(), y: turn.sin() }
    touch = peak.at + direction * (peak.radius + sheet.gap)
    center = touch + Point { x: side(direction.x) * name.width, y: side(direction.y) * name.height }
    groups.push([level_spot(center, cost)])
    if side(direction.x) != 0.0 { continue }
    for slide in slides {
      groups.push([level_spot(center + Point { x: slide * name.width, y: 0.0 }, cost + 0.1)])
    }
  }

  groups
}

fn level_spot(center: Point, cost: F64) -> Spot { Spot { pose: Pose { center, angle: 0.0 }, cost } }

// A label touches the circle around a summit with a corner, or with the middle of a side if it's
// straight above, below or beside it.
fn side(toward: F64) -> F64 {
  if toward > 0.1 { 0.5 } else if toward < -0.1 { -0.5 } else { 0.0 }
}

// A very long trail is tried in longer steps, so that it takes about this many.
const max_steps = 2000.0

// A trail's stretches are divided into this many sections, so that its spots are spread along it.
const max_sections = 24

// Returns a group of spots for each side of each section of a trail, with the cheapest first.
fn along_trail(sheet: Sheet, trail: Trail, name: Name) -> List<List<Spot>> {
  found = gentle_stretches(sheet.frame, trail, name)
  distance = trail.width / 2.0 + sheet.gap + name.height / 2.0
  var groups = List<List<Spot>>()
  for is_above in [true, false] {
    spots = List.filled_by(found.size, at => {
      progress = (F64(at) + 0.5) / F64(found.size)
      pose = pose_beside(found[at], distance, is_above)
      sway = found[at].sway()
      Spot { pose, cost: trail_cost(sway / name.height, pose.angle, progress, is_above), sway }
    })

    for section in spots.chunks(found.size.ceil_div(max_sections)) {
      groups.push(section.sorted_by(spot => spot.cost))
    }
  }

  groups
}

// A stretch is gentle if it's as long as the name, and sways by no more than the name's height.
fn gentle_stretches(frame: Bounds, trail: Trail, name: Name) -> List<Stretch> {
  if trail.points.size < 2 { fail Lack.too_short }
  runs = stretches.runs_in(frame, trail.points)
  if runs.is_empty() { fail Lack.off_the_map }

  lengths = runs.map(run => stretches.length_of(run))
  if lengths.all(length => length < name.width) { fail Lack.too_short }

  shortest_step = math.sum(lengths) / max_steps
  step = max(name.height / 2.0, shortest_step)
  found = runs.flat_map(run => stretches.gentle(run, name.width, name.height, step))
  if not found.is_empty() { return found }

  // The steps can pass over a stretch that only just fits, so look closer before giving up.
  close_step = max(name.height / 32.0, shortest_step)
  overlooked = runs.flat_map(
    run => stretches.gentle(run, name.width, name.height, close_step, from_corners: true)
  )
  if overlooked.is_empty() { fail Lack.too_winding }
  overlooked
}

// Returns the pose whose center is `distance` beyond the farthest that the trail strays that way.
fn pose_beside(stretch: Stretch, distance: F64, is_above: Bool) -> Pose {
  down = if is_above { -(stretch.above + distance) } else { stretch.below + distance }
  Pose {
    center: stretch.middle + stretch.along.turned() * down,
    angle: stretch.along.y.atan2(stretch.along.x),
  }
}

// A trail's name reads best above a straight, level stretch, halfway along. `sway` is in heights of
// the name, and `progress` runs from 0 to 1 along the trail.
fn trail_cost(sway: F64, angle: F64, progress: F64, is_above: Bool) -> F64 {
  steepness = angle.abs() / (tau / 4.0)
  0.6 * sway
    + 0.3 * steepness * steepness
    + 0.4 * (progress - 0.5).abs()
    + if is_above { 0.0 } else { 0.1 }
}
