// Says where a name may go, and what rules a place out. Only claims use these.

part of judge

// Whether a feature's name may be drawn in this rectangle.
pub spec fn is_allowed(scene: Scene, feature: Size, rect: Rect) -> Bool {
  require feature < scene.sheet.features.size

  sheet = scene.sheet
  is_in_the_clear(sheet, rect)
    and is_beside(sheet, rect, sheet.features[feature])
    and is_apart(sheet.features, feature, rect, 2.0 * sheet.gap + rect.half_height)
    and (sheet.pixel_for(sheet.features[feature].shape) is none
      or is_apart(sheet.features, feature, rect, scene.room_once_moved(feature, rect)))
    and not (sheet.features[feature].shape is :peak(_) and scene.lies_along_trails(rect, sheet.gap))
}

// Whether a peak's name may be drawn in this pose, with this leader.
pub spec fn is_allowed_with(
  scene: Scene,
  feature: Size,
  name: Name,
  pose: Pose,
  leader: Leader,
) -> Bool {
  require feature < scene.sheet.features.size

  sheet = scene.sheet
  (own, rect) = (sheet.features[feature], name.rect_at(pose))
  leaders.is_proper(sheet, own.shape, name, pose, leader)
    and is_in_the_clear(sheet, rect)
    and not comes_within(rect, own, sheet.gap / 2.0)
    and is_apart(sheet.features, feature, rect, 2.0 * (sheet.gap + rect.half_height))
    and not scene.lies_along_trails(rect, sheet.gap)
    and own.shape is :peak(peak)
    and is_apart(sheet.features, feature, leader.carried_to(peak.at), sheet.gap)
    and (every area in sheet.keep_clear { not leader.rect().touches_polygon(area.outline) })
    and not scene.follows_trails(leader.rect())
}

pub spec fn is_allowed_at(scene: Scene, feature: Size, name: Name, spot: Spot) -> Bool {
  require feature < scene.sheet.features.size

  match spot.leader {
    none => is_allowed(scene, feature, name.rect_at(spot.pose))
    some(leader) => is_allowed_with(scene, feature, name, spot.pose, leader)
  }
}

// Whether a name stands more than half the gap from its feature, and at most the gap, with a
// hundredth of its height to spare for rounding. One that's lined up may be a pixel's diagonal
// farther.
spec fn is_beside(sheet: Sheet, rect: Rect, own: Feature) -> Bool {
  comes_within(rect, own, farthest_beside(sheet, rect, own))
    and not comes_within(rect, own, sheet.gap / 2.0)
}

pub spec fn farthest_beside(sheet: Sheet, rect: Rect, own: Feature) -> F64 {
  near = sheet.gap + rect.half_height / 50.0
  if own.shape is :peak(_) and sheet.pixel is some(pixel) {
    near + 1.4142135623730951 * pixel
  } else {
    near
  }
}

// Whether an obstacle keeps a feature's name off a spot.
pub spec fn rules_out(
  scene: Scene,
  feature: Size,
  name: Name,
  spot: Spot,
  obstacle: Obstacle,
) -> Bool {
  require feature < scene.sheet.features.size

  sheet = scene.sheet
  rect = name.rect_at(spot.pose)
  if scene.is_obstacle(feature, rect, sheet.gap, obstacle) { return true }
  if spot.leader is some(leader) {
    return leaders.is_obstacle(scene, feature, rect, leader, obstacle)
      or (obstacle is :own_feature
        and not leaders.is_proper(sheet, sheet.features[feature].shape, name, spot.pose, leader))
  }

  match obstacle {
    :own_feature => not is_beside(sheet, rect, sheet.features[feature])
    :neighbor(other) if sheet.pixel_for(sheet.features[feature].shape) is not none =>
      is_rival_within(sheet.features, feature, other, rect, scene.room_once_moved(feature, rect))
    :neighbor(other) => spot.sway != 0.0
      and is_rival_within(sheet.features, feature, other, rect, 2.0 * sheet.gap + spot.sway)
    :edge | :clear_area(_) => false
  }
}

pub spec fn is_clear(scene: Scene, feature: Size, name: Name, spot: Spot) -> Bool {
  require feature < scene.sheet.features.size

  every obstacle: Obstacle { not rules_out(scene, feature, name, spot, obstacle) }
}

// Unless a trail bends away from it, a name needs no more than an allowed place.
pub proof fn allowed_is_clear(scene: Scene, feature: Size, name: Name, spot: Spot) {
  require feature < scene.sheet.features.size
  require spot.sway == 0.0, spot.leader is none, is_allowed(scene, feature, name.rect_at(spot.pose))

  claim is_clear(scene, feature, name, spot)
}

pub spec fn is_ruled_out_by(
  scene: Scene,
  feature: Size,
  name: Name,
  spot: Spot,
  obstacles: [Obstacle],
) -> Bool {
  require feature < scene.sheet.features.size

  any obstacle in obstacles { rules_out(scene, feature, name, spot, obstacle) }
}
