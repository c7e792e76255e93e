// Finds places in open ground for a peak's name, with a leader back to its summit.

import math { tau }
import ./geometry { Point, Rect }
import ./label { Leader }
import ./scene { Obstacle, Scene, is_rival_within }
import ./sheet { Name, Peak, Pose, Shape, Sheet }
import ./spots { Spot, direction_costs, in_sizes_of, is_lined_up, is_on_the_map, side, slides }

// Returns the longest leader that a name may have, or none if it may not have one.
pub fn longest_for(sheet: Sheet, shape: Shape, name: Name) -> F64? {
  claim (result is not none)
    == (sheet.leaders is some(asked)
      and name.importance >= asked.least_importance
      and name.pin is none
      and shape is :peak(peak)
      and is_on_the_map(sheet.frame, peak))
  claim if result is some(longest) { sheet.leaders is some(asked) and longest == asked.longest }

  asked = try sheet.leaders
  :peak(peak) = shape else return none
  if name.importance < asked.least_importance or name.pin is not none { return none }
  if sheet.frame.holds(peak.at) { asked.longest } else { none }
}

// Returns the leader from a summit to a level name.
pub fn leader_to(peak: Peak, rect: Rect) -> Leader {
  end = Point {
    x: min(max(peak.at.x, rect.bounds.left), rect.bounds.right),
    y: min(max(peak.at.y, rect.bounds.top), rect.bounds.bottom),
  }

  out = end - peak.at
  Leader { start: peak.at + out / out.length() * peak.radius, end }
}

// Whether a name may have a leader, is level, and has the right one, of a length that's allowed.
pub fn is_proper(sheet: Sheet, shape: Shape, name: Name, pose: Pose, leader: Leader) -> Bool {
  longest_for(sheet, shape, name) is some(longest)
    and shape is :peak(peak)
    and pose.angle == 0.0
    and leader == leader_to(peak, name.rect_at(pose))
    and sheet.gap < leader.length() <= longest
}

// Whether an obstacle is in a leader's way, or is a summit that's too near a name which has one.
pub spec fn is_obstacle(
  scene: Scene,
  feature: Size,
  rect: Rect,
  leader: Leader,
  obstacle: Obstacle,
) -> Bool {
  require feature < scene.sheet.features.size

  sheet = scene.sheet
  match obstacle {
    :clear_area(at) =>
      at < sheet.keep_clear.size and leader.rect().touches_polygon(sheet.keep_clear[at].outline)
    :neighbor(at) => sheet.features[feature].shape is :peak(peak)
      and (is_rival_within(sheet.features, feature, at, leader.carried_to(peak.at), sheet.gap)
        or is_rival_within(sheet.features, feature, at, rect, 2.0 * (sheet.gap + rect.half_height))
        or scene.is_followed(at, leader.rect()))
    :edge | :own_feature => false
  }
}

// A name that's farther from its own summit needs more room from the others.
fn room_for(rect: Rect, gap: F64) -> F64 { 2.0 * (gap + rect.half_height) }

// Returns all of those obstacles. Some may be listed twice.
pub fn obstacles(scene: Scene, feature: Size, rect: Rect, leader: Leader) -> List<Obstacle> {
  require feature < scene.sheet.features.size

  claim every obstacle: Obstacle {
    result.has(obstacle) == is_obstacle(scene, feature, rect, leader, obstacle)
  }

  var found = scene.areas_under(leader.rect())
  :peak(peak) = scene.sheet.features[feature].shape else return found
  found.append(scene.rivals_near(feature, leader.carried_to(peak.at), scene.sheet.gap))
  found.append(scene.rivals_near(feature, rect, room_for(rect, scene.sheet.gap)))
  found.append(scene.trails_along(leader.rect(), scene.sheet.gap))
  found
}

// A way for a leader to go. `offset` is from the leader's end to the center of the name.
data Ray { direction: Point, offset: Point, cost: F64 }

fn Ray.pose_at(self, peak: Peak, length: F64) -> Pose {
  Pose { center: peak.at + @direction * (peak.radius + length) + @offset, angle: 0.0 }
}

// Returns rays in the usual directions and halfway between them, with the usual slides. A leader's
// direction matters far less than its length.
fn rays(name: Name) -> List<Ray> {
  var found = List<Ray>()
  for step in 0..2 * direction_costs.size {
    turn = tau * F64(step) / F64(2 * direction_costs.size)
    direction = Point { x: turn.cos(), y: turn.sin() }
    shares = Point { x: side(direction.x), y: side(direction.y) }
    cost = 0.1 * direction_costs[step / 2]
    found.push(Ray { direction, offset: in_sizes_of(name, shares), cost })
    if shares.x != 0.0 { continue }
    for slide in slides {
      offset = in_sizes_of(name, Point { ..shares, x: slide })
      found.push(Ray { direction, offset, cost: cost + 0.01 })
    }
  }

  found
}

// A ray offers more than its shortest leader, since another name may be at the end of that. Each
// is longer than the last by over this many heights of the name.
const spots_on_a_ray = 3
const heights_between_spots = 1.9

// A long leader competes with every name that it passes, which is slow. So a name that has plenty
// of spots looks no farther than this many of its heights.
const plenty_of_spots = 12
const heights_always_tried = 6.1

// A ray that's being tried, at one length after another.
data Probe {
  ray: Ray,
  must_exceed: F64,  // Its next leader has to be longer than this.
  shortest_offered: F64 = F64.infinity(),
  places_offered: Int = 0,
  is_given_up: Bool = false,
}

// Returns a name's clear places with a leader, or if none is clear, all that were tried.
pub fn places(scene: Scene, feature: Size, name: Name) -> List<Spot> {
  require feature < scene.sheet.features.size

  claim every spot in result {
    spot.leader is not none and is_lined_up(scene.sheet, name, spot.pose)
  }

  shape = scene.sheet.features[feature].shape
  longest = longest_for(scene.sheet, shape, name) else return []
  :peak(peak) = shape else return []

  gap = scene.sheet.gap
  var probes = rays(name).map(ray => Probe { ray, must_exceed: gap }), length = gap
  var search = LeaderSearch { scene, feature, name, peak, longest }
  while not probes.is_empty() {
    length = step_out(length, name) else break
    if search.clear_count >= plenty_of_spots and length > gap + heights_always_tried * name.height {
      break
    }

    for edit probe in probes { search.try_length(edit probe, length) }
    probes.retain(probe => not probe.is_given_up and probe.places_offered < spots_on_a_ray)
  }

  if search.clear.is_empty() { search.blocked } else { search.clear }
}

// One name's search, and what it has found so far.
type LeaderSearch {
  scene: read Scene,
  feature: Size,
  name: Name,
  peak: Peak,
  longest: F64,
  clear: List<Spot> = [],
  blocked: List<Spot> = [],

  // Many places share one coarse pixel, which is only judged and counted once.
  verdicts: Map<(u64, u64), Bool> = Map(),
  clear_count: Int = 0,
}
  claim every spot in @clear {
    spot.leader is not none and is_lined_up(@scene.sheet, @name, spot.pose)
  }
  claim every spot in @blocked {
    spot.leader is not none and is_lined_up(@scene.sheet, @name, spot.pose)
  }

fn LeaderSearch.try_length(edit self, edit probe: Probe, length: F64) {
  pose = probe.ray.pose_at(@peak, length)
  rect = @name.rect_at(pose)
  leader = leader_to(@peak, rect)
  if leader.length() > @longest { probe.is_given_up = true }
  if not (probe.must_exceed < leader.length() <= @longest) { return }

  if @try_place(edit probe, pose) {
    probe.places_offered += 1
    probe.must_exceed = leader.length() + heights_between_spots * @name.height
  } else if is_dead_end(@scene, @feature, @peak, rect, leader) {
    probe.is_given_up = true
  }
}

// Returns whether a place gave a spot. On a screen, that's its nearest clear pixel, and any other
// that has the shortest leader on the ray so far.
fn LeaderSearch.try_place(edit self, edit probe: Probe, pose: Pose) -> Bool {
  known = @clear_count
  var found = List<Spot>(), must_be_shortest = false
  for spot in spots.lined_up(@scene.sheet, @name, Spot { pose, cost: 0.0 }) {
    rect = @name.rect_at(spot.pose)
    leader = leader_to(@peak, rect)
    length = leader.length()
    if not (@scene.sheet.gap < length) { continue }
    if must_be_shortest and length >= probe.shortest_offered { continue }

    if length > @longest {
      // A more generous longest might take this pixel. So that the ray offers nothing which that
      // one wouldn't, the other pixels are treated as if it had, and the ray ends here.
      must_be_shortest = true
      probe.is_given_up = true
    } else if @judge(spot.pose, rect, leader) {
      cost = probe.ray.cost + cost_of(@scene, @name, leader)
      found.push(Spot { ..spot, cost, leader })
      must_be_shortest = true
      probe.shortest_offered = min(probe.shortest_offered, length)
    }
  }

  // The same coarse pixel over and over would only slow the contest.
  if @clear_count > known { @clear.extend(found) }
  not found.is_empty()
}

// Returns whether a spot is clear. It counts those that are, and until then keeps those that
// aren't.
fn LeaderSearch.judge(edit self, pose: Pose, rect: Rect, leader: Leader) -> Bool {
  proved require is_lined_up(@scene.sheet, @name, pose)

  key = (pose.center.x.bits(), pose.center.y.bits())
  if @verdicts.get(key) is some(known) { return known }

  verdict = is_unobstructed(@scene, @feature, rect, leader)
  if @scene.sheet.pixel is not none { @verdicts[key] = verdict }
  if verdict { @clear_count += 1 }
  if @clear_count == 0 { @blocked.push(Spot { pose, cost: 0.0, leader }) }
  verdict
}

// Returns the next length to try. The steps don't depend on the longest leader, so a more generous
// one only adds places, and they grow, so it adds few. There's none if the step is lost in
// rounding.
fn step_out(length: F64, name: Name) -> F64? {
  next = length + max(name.height / 4.0, length / 16.0)
  if next > length { next } else { none }
}

fn is_unobstructed(scene: Scene, feature: Size, rect: Rect, leader: Leader) -> Bool {
  // Most places fail the first test, which is the quickest.
  scene.first_rival_near(feature, rect, room_for(rect, scene.sheet.gap)) is none
    and scene.obstacles(feature, rect, scene.sheet.gap).is_empty()
    and obstacles(scene, feature, rect, leader).is_empty()
}

// Whether every longer leader on the same ray would be blocked too.
fn is_dead_end(scene: Scene, feature: Size, peak: Peak, rect: Rect, leader: Leader) -> Bool {
  not scene.sheet.frame.covers(rect.bounds)
    or scene.first_rival_near(feature, leader.carried_to(peak.at), scene.sheet.gap) is not none
    or not scene.areas_under(leader.rect()).is_empty()
}

// Any leader is poor. Crossing a trail is as bad as being about two thirds longer.
fn cost_of(scene: Scene, name: Name, leader: Leader) -> F64 {
  crossing = if scene.has_trail_across(leader.rect()) { 1.0 } else { 0.0 }
  2.0 + 2.0 * ((leader.length() + name.height).ln() - name.height.ln()) + crossing
}
