// Finds what keeps a name off a place, whatever the other names do.

part specs/judge

import ./geometry { Rect }
import ./label { Leader }
import ./leaders
import ./pixels
import ./scene {
  Obstacle, Scene, comes_within, doubtful_distance, is_apart, is_in_the_clear, is_rival_within,
}
import ./sheet { Feature, Name, Pose, Sheet }
import ./spots { Spot }

// On a zoomed-out map a place has hundreds of obstacles, which would be slow to list.
const long_reason = 8

// Returns whether a place is clear. If it isn't, this adds what's in its way to a reason, until
// that's long. After that, each place adds just one obstacle.
pub fn try_place(
  scene: Scene,
  feature: Size,
  name: Name,
  spot: Spot,
  edit reason: Set<Obstacle>,
) -> Bool {
  require feature < scene.sheet.features.size

  claim if result {
    is_clear(scene, feature, name, spot) and is_allowed_at(scene, feature, name, spot)
  } else {
    is_ruled_out_by(scene, feature, name, spot, reason.keys())
  }

  claim every obstacle: Obstacle {
    if (old reason).has(obstacle) { reason.has(obstacle) }
  }

  claim every obstacle: Obstacle {
    if reason.has(obstacle) {
      (old reason).has(obstacle) or rules_out(scene, feature, name, spot, obstacle)
    }
  }

  if reason.size >= long_reason {
    obstacle = one_obstacle_at(scene, feature, name, spot) else return true
    reason.add(obstacle)
    return false
  }

  obstacles = obstacles_at(scene, feature, name, spot)
  for obstacle in obstacles {
    reason.add(obstacle)
    if reason.size >= long_reason { break }
  }

  obstacles.is_empty()
}

// Looks for a rival first, since that search stops as soon as it finds one.
fn one_obstacle_at(scene: Scene, feature: Size, name: Name, spot: Spot) -> Obstacle? {
  require feature < scene.sheet.features.size

  claim if result is some(obstacle) {
    rules_out(scene, feature, name, spot, obstacle)
  } else {
    is_clear(scene, feature, name, spot) and is_allowed_at(scene, feature, name, spot)
  }

  rect = name.rect_at(spot.pose)
  rival = scene.first_rival_near(feature, rect, doubtful_distance(rect, scene.sheet.gap))
  if rival is some(at) { :neighbor(at) } else { obstacles_at(scene, feature, name, spot).first() }
}

fn obstacles_at(scene: Scene, feature: Size, name: Name, spot: Spot) -> List<Obstacle> {
  require feature < scene.sheet.features.size

  claim if result.is_empty() {
    is_clear(scene, feature, name, spot) and is_allowed_at(scene, feature, name, spot)
  }

  claim every obstacle in result { rules_out(scene, feature, name, spot, obstacle) }

  match spot.leader {
    none => obstacles_beside(scene, feature, name.rect_at(spot.pose), spot.sway)
    some(leader) => obstacles_with_leader(scene, feature, name, spot.pose, leader)
  }
}

fn obstacles_with_leader(
  scene: Scene,
  feature: Size,
  name: Name,
  pose: Pose,
  leader: Leader,
) -> List<Obstacle> {
  require feature < scene.sheet.features.size

  shape = scene.sheet.features[feature].shape
  if not leaders.is_proper(scene.sheet, shape, name, pose, leader) { return [:own_feature] }

  rect = name.rect_at(pose)
  scene.obstacles(feature, rect, scene.sheet.gap) + leaders.obstacles(scene, feature, rect, leader)
}

fn obstacles_beside(scene: Scene, feature: Size, rect: Rect, sway: F64) -> List<Obstacle> {
  require feature < scene.sheet.features.size

  obstacles = scene.obstacles(feature, rect, scene.sheet.gap)
  if not obstacles.is_empty() { return obstacles }
  if not is_near_its_own(scene, feature, rect) { return [:own_feature] }
  rivals_in_extra_room(scene, feature, rect, sway)
}

// Rounding can part a name from its feature, if the name is tiny and its coordinates are huge.
fn is_near_its_own(scene: Scene, feature: Size, rect: Rect) -> Bool {
  require feature < scene.sheet.features.size

  var reach = scene.sheet.gap + rect.half_height / 50.0
  if pixel_of(scene, feature) is some(size) { reach += pixels.diagonal * size }
  scene.is_within(feature, rect, reach)
}

// A name has to be nearest its own feature even where a pixel has moved it away, or its trail has
// bent away by `sway`.
fn rivals_in_extra_room(scene: Scene, feature: Size, rect: Rect, sway: F64) -> List<Obstacle> {
  require feature < scene.sheet.features.size

  if pixel_of(scene, feature) is not none {
    scene.rivals_once_moved(feature, rect)
  } else if sway != 0.0 {
    scene.rivals_near(feature, rect, 2.0 * scene.sheet.gap + sway)
  } else {
    []
  }
}

fn pixel_of(scene: Scene, feature: Size) -> F64? {
  scene.sheet.pixel_for(scene.sheet.features[feature].shape)
}
