// Says what a name has to be offered. Only claims use these.

part of offers

// Whether each place has one of these obstacles in its way, and each of them is in some place's
// way.
pub spec fn are_blocked(
  scene: Scene,
  feature: Size,
  name: Name,
  groups: [List<Spot>],
  obstacles: [Obstacle],
) -> Bool {
  require feature < scene.sheet.features.size

  (every group in groups {
    every spot in group { is_ruled_out_by(scene, feature, name, spot, obstacles) }
  })
    and every obstacle in obstacles {
      any group in groups {
        any spot in group { rules_out(scene, feature, name, spot, obstacle) }
      }
    }
}

// A name is due its usual places, and if none of them is clear, or for a peak just one, those in
// between as well. Then come any with a leader. That doesn't depend on the other names, so a lesser
// one can't change what a greater one is offered.
pub spec fn groups_due(
  scene: Scene,
  feature: Size,
  name: Name,
  usual: [List<Spot>],
) -> [List<Spot>] {
  require feature < scene.sheet.features.size

  shape = scene.sheet.features[feature].shape
  clear = usual.count(group => has_clear(scene, feature, name, group))
  needs_closer_look = clear == 0 or (clear == 1 and shape is :peak(_))
  closer = if needs_closer_look { closer_places(scene.sheet, shape, name) } else { [] }
  usual + (closer + leaders.places(scene, feature, name).map(it => [it]))
}

spec fn has_clear(scene: Scene, feature: Size, name: Name, group: [Spot]) -> Bool {
  require feature < scene.sheet.features.size

  any place in group { is_clear(scene, feature, name, place) }
}

// Whether an offer withholds nothing, and gives the true reason if it has no spot.
pub spec fn is_full(scene: Scene, feature: Size, name: Name, offer: Offer) -> Bool {
  require feature < scene.sheet.features.size

  shape = scene.sheet.features[feature].shape
  places(scene.sheet, shape, name) returns _ and match places(scene.sheet, shape, name) {
    :nowhere(lack) => offer is :lacking(given) and given == lack
    :groups(usual) =>
      is_best_of(scene, feature, name, groups_due(scene, feature, name, usual), offer)
  }
}

pub spec fn is_best_of(
  scene: Scene,
  feature: Size,
  name: Name,
  groups: [List<Spot>],
  offer: Offer,
) -> Bool {
  require feature < scene.sheet.features.size

  match offer {
    :lacking(lack) =>
      lack is :blocked(obstacles) and are_blocked(scene, feature, name, groups, obstacles)
    :spots(spots) => not spots.is_empty()
      and (every group in groups { is_served(scene, feature, name, group, spots) })
      and every spot in spots {
        any group in groups { is_clear_in(scene, feature, name, group, spot) }
      }
  }
}

// Whether a group has no clear place, or has one among these spots.
spec fn is_served(scene: Scene, feature: Size, name: Name, group: [Spot], spots: [Spot]) -> Bool {
  require feature < scene.sheet.features.size

  (every place in group { not is_clear(scene, feature, name, place) })
    or any spot in spots { is_clear_in(scene, feature, name, group, spot) }
}

spec fn is_clear_in(scene: Scene, feature: Size, name: Name, group: [Spot], spot: Spot) -> Bool {
  require feature < scene.sheet.features.size

  any place in group {
    identical((place.pose, place.leader), (spot.pose, spot.leader))
      and is_clear(scene, feature, name, place)
  }
}
