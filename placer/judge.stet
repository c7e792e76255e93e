// Finds what keeps a name off a place, whatever the other names do.

part specs/judge

import ./geometry { Rect }
import ./label { Leader }
import ./leaders
import ./pixels
import ./scene {
  Obstacle, Scene, comes_within, doubtful_distance, is_apart, is_in_the_clear, is_rival_within,
}
import ./sheet { Feature, Name, Pose, Sheet }
import ./spots { Spot }

// With `is_brief`, it stops at the first rival that it finds.
pub fn obstacles_at(
  scene: Scene,
  feature: Size,
  name: Name,
  spot: Spot,
  is_brief: Bool,
) -> List<Obstacle> {
  require feature < scene.sheet.features.size

  claim if result.is_empty() {
    is_clear(scene, feature, name, spot) and is_allowed_at(scene, feature, name, spot)
  }

  claim every obstacle in result { rules_out(scene, feature, name, spot, obstacle) }

  rect = name.rect_at(spot.pose)
  if is_brief
      and scene.first_rival_near(feature, rect, doubtful_distance(rect, scene.sheet.gap))
        is some(rival) {
    return [:neighbor(rival)]
  }

  obstacles = scene.obstacles(feature, rect, scene.sheet.gap)
  if spot.leader is some(leader) {
    shape = scene.sheet.features[feature].shape
    if not leaders.is_proper(scene.sheet, shape, name, spot.pose, leader) { return [:own_feature] }
    return obstacles + leaders.obstacles(scene, feature, rect, leader)
  }

  if not obstacles.is_empty() { return obstacles }

  pixel = scene.sheet.pixel_for(scene.sheet.features[feature].shape)
  var reach = scene.sheet.gap + rect.half_height / 50.0
  if pixel is some(size) { reach += pixels.diagonal * size }

  // Rounding can part a name from its feature, if the name is tiny and its coordinates are huge.
  if not scene.is_within(feature, rect, reach) { return [:own_feature] }

  if pixel is not none { return scene.rivals_once_moved(feature, rect) }
  if spot.sway == 0.0 { return [] }

  // A name has to be nearest its own trail even where that has bent away.
  scene.rivals_near(feature, rect, 2.0 * scene.sheet.gap + spot.sway)
}
