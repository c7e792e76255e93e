// Proposes the places where a name could go.

import math { tau }
import ./geometry { Bounds, Point }
import ./label { Leader }
import ./pixels
import ./scene { Obstacle }
import ./sheet { Name, Peak, Pose, Shape, Sheet, Trail }
import ./stretches { Run, Stretch }

// A place for a name. Its cost is 0 if it's ideal, and about 1 if it's poor. A trail bends
// away from its name by `sway`. One that's lined up with the pixels had its center at `moved_from`.
pub data Spot {
  pose: Pose,
  cost: F64,
  sway: F64 = 0.0,
  leader: Leader? = none,
  moved_from: Point? = none,
}

// Returns the spots on whole pixels that stand for a peak's, with the nearest first. On a sheet
// with no pixels, it stands for itself.
pub fn lined_up(sheet: Sheet, name: Name, spot: Spot) -> List<Spot> {
  claim result.size <= 4
  claim every moved in result { is_lined_up(sheet, name, moved.pose) }
  claim if spot.sway == 0.0 and spot.leader is none {
    every pose: Pose {
      if stands_for(sheet, name, pose, spot.pose) { has_beside(result, pose) }
    }
  }

  pixel = sheet.pixel else return [spot]
  pixels.centers_near(sheet.frame, pixel, name, spot.pose.center)
    .map(center => Spot { ..spot, pose: Pose { center, angle: 0.0 }, moved_from: spot.pose.center })
}

// Whether a peak's name is level and starts on a whole pixel, if the sheet has pixels.
pub spec fn is_lined_up(sheet: Sheet, name: Name, pose: Pose) -> Bool {
  pixel = sheet.pixel else return true
  pose.angle == 0.0 and pixels.is_on_a_pixel(sheet.frame, pixel, name, pose.center)
}

pub spec fn are_lined_up(sheet: Sheet, name: Name, groups: [List<Spot>]) -> Bool {
  every group in groups {
    every spot in group { is_lined_up(sheet, name, spot.pose) }
  }
}

// Why a name has no spot at all.
pub type Lack =
  // Its feature lies outside the frame.
  | off_the_map
  // No run of its trail inside the frame is as long as the name.
  | too_short
  // No stretch of its trail that was tried is straight enough.
  | too_winding
  // Every place that was tried has one of these in the way.
  | blocked(List<Obstacle>)

// The places to try a name in. Each group offers its first that's clear.
pub type Places = groups(List<List<Spot>>) | nowhere(Lack)

pub fn places(sheet: Sheet, shape: Shape, name: Name) -> Places {
  claim if shape is :peak(peak) { are_around(sheet, peak, name, result) }
  claim if shape is :trail(trail) { are_along(sheet, trail, name, result) }
  claim if shape is :peak(_) and result is :groups(found) { are_lined_up(sheet, name, found) }

  groups = match shape {
    :peak(peak) => around_peak(sheet, peak, name)
    :trail(trail) => along_trail(sheet, trail, name)
  } catch lack {
    return :nowhere(lack)
  }

  :groups(groups)
}

// Returns the places that lie between those, for a name that would otherwise have too few.
pub fn closer_places(sheet: Sheet, shape: Shape, name: Name) -> List<List<Spot>> {
  claim if shape is :peak(_) { are_lined_up(sheet, name, result) }

  match shape {
    :peak(peak) => each_pixel_alone(sheet, name, closely_around(peak, name, sheet.gap))
    :trail(trail) => {
      found = close_stretches(stretches.runs_in(sheet.frame, trail.points), name)
      if found.is_empty() { [] } else { both_sides(found, trail, name, sheet.gap) }
    }
  }
}

// Whether a summit is in the frame or on its edge.
pub spec fn is_on_the_map(frame: Bounds, peak: Peak) -> Bool {
  frame.left <= peak.at.x <= frame.right and frame.top <= peak.at.y <= frame.bottom
}

// Whether a peak's name is owed this pose: a usual place, or on a screen, any whole pixel around
// one.
pub spec fn is_owed(sheet: Sheet, peak: Peak, name: Name, pose: Pose) -> Bool {
  any usual: Pose {
    is_usual(peak, name, sheet.gap, usual) and stands_for(sheet, name, pose, usual)
  }
}

spec fn stands_for(sheet: Sheet, name: Name, pose: Pose, place: Pose) -> Bool {
  pixel = sheet.pixel else return identical(pose, place)
  any center in pixels.centers_near(sheet.frame, pixel, name, place.center) {
    identical(pose, Pose { center, angle: 0.0 })
  }
}

// Whether a name is level, and the gap from its symbol in one of 16 directions, or slid along from
// straight above or below it.
spec fn is_usual(peak: Peak, name: Name, gap: F64, pose: Pose) -> Bool {
  any step in 0..16 {
    is_owed_toward(peak, name, gap, tau * F64(step) / 16.0, pose)
  }
}

spec fn is_owed_toward(peak: Peak, name: Name, gap: F64, turn: F64, pose: Pose) -> Bool {
  (right, down) = (halves_toward(turn.cos()), halves_toward(turn.sin()))
  x = peak.at.x + turn.cos() * (peak.radius + gap) + right * name.width
  y = peak.at.y + turn.sin() * (peak.radius + gap) + down * name.height
  identical(pose, Pose { center: Point { x, y }, angle: 0.0 })
    or (right == 0.0 and any slide in [-0.375, -0.25, -0.125, 0.125, 0.25, 0.375] {
      identical(pose, Pose { center: Point { x: x + slide * name.width, y: y + 0.0 }, angle: 0.0 })
    })
}

spec fn halves_toward(part: F64) -> F64 {
  if part > 0.1 { 0.5 } else if part < -0.1 { -0.5 } else { 0.0 }
}

// Whether a summit on the map has each place that it's owed, in a group of its own.
pub spec fn are_around(sheet: Sheet, peak: Peak, name: Name, found: Places) -> Bool {
  match found {
    :nowhere(lack) => lack is :off_the_map and not is_on_the_map(sheet.frame, peak)
    :groups(groups) => is_on_the_map(sheet.frame, peak) and every pose: Pose {
      if is_owed(sheet, peak, name, pose) { has_alone(groups, pose) }
    }
  }
}

pub spec fn has_alone(groups: [List<Spot>], pose: Pose) -> Bool {
  any group in groups {
    group is [spot] and identical(spot.pose, pose) and spot.sway == 0.0 and spot.leader is none
  }
}

spec fn has_beside(found: [Spot], pose: Pose) -> Bool {
  any spot in found {
    identical(spot.pose, pose) and spot.sway == 0.0 and spot.leader is none
  }
}

// The cost of each direction from a summit, clockwise from the right. As in printed maps, the upper
// right is best, the right is better than the left, and above is better than below.
pub const direction_costs = [
  0.10, 0.20, 0.15, 0.35, 0.40, 0.55, 0.45, 0.50, 0.35, 0.40, 0.25, 0.30, 0.20, 0.15, 0.00, 0.10,
]

// A name that's straight above or below its summit may also slide by these shares of its width, to
// fit between the neighbors.
pub const slides = [-0.375, -0.25, -0.125, 0.125, 0.25, 0.375]

// Returns level spots all around a summit, each in a group of its own.
fn around_peak(sheet: Sheet, peak: Peak, name: Name) -> List<List<Spot>> {
  claim if is_on_the_map(sheet.frame, peak) { succeeds } else { fails :off_the_map }
  claim if succeeds { are_lined_up(sheet, name, result) }
  claim if succeeds {
    every pose: Pose {
      if is_owed(sheet, peak, name, pose) { has_alone(result, pose) }
    }
  }

  if not sheet.frame.holds(peak.at) { fail Lack.off_the_map }

  var found = List<Spot>()
  for step, cost in direction_costs {
    invariant every done in 0..step {
      every pose: Pose {
        if is_owed_toward(peak, name, sheet.gap, tau * F64(done) / 16.0, pose) {
          has_beside(found, pose)
        }
      }
    }

    turn = tau * F64(step) / F64(direction_costs.size)
    found.append(toward(peak, name, sheet.gap, turn, cost))
  }

  each_pixel_alone(sheet, name, found)
}

fn each_pixel_alone(sheet: Sheet, name: Name, usual: [Spot]) -> List<List<Spot>> {
  claim are_lined_up(sheet, name, result)
  claim every spot in usual { has_pixels_of(sheet, name, result, spot) }

  var groups = List<List<Spot>>()
  for spot in usual {
    groups.append(lined_up(sheet, name, spot).map(moved => [moved]))
  }

  groups
}

spec fn has_pixels_of(sheet: Sheet, name: Name, groups: [List<Spot>], spot: Spot) -> Bool {
  every pose: Pose {
    if spot.sway == 0.0 and spot.leader is none and stands_for(sheet, name, pose, spot.pose) {
      has_alone(groups, pose)
    }
  }
}

fn toward(peak: Peak, name: Name, gap: F64, turn: F64, cost: F64) -> List<Spot> {
  claim every pose: Pose {
    if is_owed_toward(peak, name, gap, turn, pose) { has_beside(result, pose) }
  }

  direction = Point { x: turn.cos(), y: turn.sin() }
  touch = peak.at + direction * (peak.radius + gap)
  center = touch + Point { x: side(direction.x) * name.width, y: side(direction.y) * name.height }
  var found: List<Spot> = [level_spot(center, cost)]
  if side(direction.x) != 0.0 { return found }
  for slide in slides {
    found.push(level_spot(center + Point { x: slide * name.width, y: 0.0 }, cost + 0.1))
  }

  found
}

// On a closer look, a name slides along each of its sides, and swings about each of its corners, in
// this many steps.
const steps_along_a_side = 32
const steps_about_a_corner = 8

// A name that has a usual place should only leave it to make room, or to get off a trail.
const cost_of_a_closer_look = 1.0

// Takes a name right around its summit.
fn closely_around(peak: Peak, name: Name, gap: F64) -> List<Spot> {
  var found = List<Spot>()
  for quarter in 0..4 {
    turn = tau * F64(quarter) / 4.0
    out = Point { x: turn.cos(), y: turn.sin() }
    touch = peak.at + out * (peak.radius + gap)
    for step in 0..=steps_along_a_side {
      slide = F64(step) / F64(steps_along_a_side) - 0.5
      center = touch + in_sizes_of(name, out * 0.5 + out.turned() * slide)
      found.push(level_spot(center, direction_costs[4 * quarter] + 0.1 * slide.abs()))
    }

    corner = in_sizes_of(name, (out + out.turned()) * 0.5)
    for step in 1..steps_about_a_corner {
      swing = turn + tau / 4.0 * F64(step) / F64(steps_about_a_corner)
      center = peak.at + Point { x: swing.cos(), y: swing.sin() } * (peak.radius + gap) + corner
      found.push(level_spot(center, direction_costs[4 * quarter + 2]))
    }
  }

  found.map(spot => Spot { ..spot, cost: spot.cost + cost_of_a_closer_look })
}

pub fn in_sizes_of(name: Name, shares: Point) -> Point {
  Point { x: shares.x * name.width, y: shares.y * name.height }
}

fn level_spot(center: Point, cost: F64) -> Spot { Spot { pose: Pose { center, angle: 0.0 }, cost } }

// A label touches the circle around a summit with a corner, or with the middle of a side if it's
// straight above, below or beside it.
pub fn side(toward: F64) -> F64 {
  if toward > 0.1 { 0.5 } else if toward < -0.1 { -0.5 } else { 0.0 }
}

// Whether a trail has a place on each side of each gentle stretch that was found, or else the
// reason that fits it.
pub spec fn are_along(sheet: Sheet, trail: Trail, name: Name, found: Places) -> Bool {
  match found {
    :nowhere(lack) => is_lack_of(sheet.frame, trail, name, lack)
    :groups(groups) => gentle_stretches(sheet.frame, trail, name) returns gentle
      and not gentle.is_empty()
      and flank(groups, gentle, trail.width / 2.0 + sheet.gap + name.height / 2.0)
  }
}

spec fn is_lack_of(frame: Bounds, trail: Trail, name: Name, lack: Lack) -> Bool {
  if trail.points.size < 2 { return lack is :too_short }
  if stretches.misses(frame, trail.points) { return lack is :off_the_map }
  is_short = every run in stretches.runs_in(frame, trail.points) { run.length() < name.width }

  if is_short { lack is :too_short } else { lack is :too_winding }
}

spec fn flank(groups: [List<Spot>], gentle: [Stretch], distance: F64) -> Bool {
  flank_one_side(groups, gentle, distance, true) and flank_one_side(groups, gentle, distance, false)
}

// A group offers only one spot, so no group may have more than a 24th of the stretches.
spec fn flank_one_side(
  groups: [List<Spot>],
  gentle: [Stretch],
  distance: F64,
  is_above: Bool,
) -> Bool {
  every stretch in gentle {
    any group in groups {
      group.size <= gentle.size.ceil_div(24) and any spot in group {
        identical(spot.pose, pose_beside(stretch, distance, is_above))
          and identical(spot.sway, stretch.sway())
      }
    }
  }
}

// A very long trail is tried in longer steps, so that it takes about this many.
const max_steps = 2000.0

// A trail's stretches are divided into this many sections, so that its spots are spread along it.
const max_sections = 24

// Returns a group of spots for each side of each section of a trail, with the cheapest first.
fn along_trail(sheet: Sheet, trail: Trail, name: Name) -> List<List<Spot>> {
  claim if fails lack { is_lack_of(sheet.frame, trail, name, lack) }
  claim if succeeds { are_along(sheet, trail, name, :groups(result)) }

  both_sides(gentle_stretches(sheet.frame, trail, name), trail, name, sheet.gap)
}

fn both_sides(found: [Stretch], trail: Trail, name: Name, gap: F64) -> List<List<Spot>> {
  distance = trail.width / 2.0 + gap + name.height / 2.0
  sections_beside(found, name, distance, true) + sections_beside(found, name, distance, false)
}

fn sections_beside(
  found: [Stretch],
  name: Name,
  distance: F64,
  is_above: Bool,
) -> List<List<Spot>> {
  claim flank_one_side(result, found, distance, is_above)

  spots = List.filled_by(found.size, at => {
    progress = (F64(at) + 0.5) / F64(found.size)
    pose = pose_beside(found[at], distance, is_above)
    sway = found[at].sway()
    Spot { pose, cost: trail_cost(sway / name.height, pose.angle, progress, is_above), sway }
  })

  sorted_sections(spots, found.size.ceil_div(max_sections))
}

fn sorted_sections(spots: [Spot], size: Size) -> List<List<Spot>> {
  require size > 0

  claim every spot in spots {
    any section in result {
      section.size <= size and any kept in section { identical(kept, spot) }
    }
  }

  var sections = List<List<Spot>>(), start = 0
  while start < spots.size {
    end = min(start + size, spots.size)
    sections.push(spots[start..end].sorted_by(spot => spot.cost))
    start = end
  }

  sections
}

// A stretch is gentle if it's as long as the name, and sways by no more than the name's height.
fn gentle_stretches(frame: Bounds, trail: Trail, name: Name) -> List<Stretch> {
  claim if fails lack { is_lack_of(frame, trail, name, lack) }
  claim if succeeds { not result.is_empty() }

  if trail.points.size < 2 { fail Lack.too_short }
  runs = stretches.runs_in(frame, trail.points)
  if runs.is_empty() { fail Lack.off_the_map }

  if runs.all(run => run.length() < name.width) { fail Lack.too_short }

  step = max(name.height / 2.0, shortest_step(runs))
  found = runs.flat_map(run => stretches.gentle(run, name.width, name.height, step))
  if not found.is_empty() { return found }

  // The steps can pass over a stretch that only just fits, so look closer before giving up.
  overlooked = close_stretches(runs, name)
  if overlooked.is_empty() { fail Lack.too_winding }
  overlooked
}

fn close_stretches(runs: [Run], name: Name) -> List<Stretch> {
  step = max(name.height / 32.0, shortest_step(runs))
  runs.flat_map(run => stretches.gentle(run, name.width, name.height, step, from_corners: true))
}

fn shortest_step(runs: [Run]) -> F64 { math.sum(runs.map(run => run.length())) / max_steps }

// Returns the pose whose center is `distance` beyond the farthest that the trail strays that way.
fn pose_beside(stretch: Stretch, distance: F64, is_above: Bool) -> Pose {
  down = if is_above { -(stretch.above + distance) } else { stretch.below + distance }
  Pose {
    center: stretch.middle + stretch.along.turned() * down,
    angle: stretch.along.y.atan2(stretch.along.x),
  }
}

// A trail's name reads best above a straight, level stretch, halfway along. `sway` is in heights of
// the name, and `progress` runs from 0 to 1 along the trail.
fn trail_cost(sway: F64, angle: F64, progress: F64, is_above: Bool) -> F64 {
  steepness = angle.abs() / (tau / 4.0)
  0.6 * sway
    + 0.3 * steepness * steepness
    + 0.4 * (progress - 0.5).abs()
    + if is_above { 0.0 } else { 0.1 }
}
