// The rules of NOTES.md, in terms of a sheet and the fates of its names. `place_labels` claims
// them.

import ./geometry { Rect, Stroke }
import ./layout { Fate, Warning }
import ./offers { Offer, is_allowed }
import ./scene { Scene, is_apart }
import ./sheet { Feature, Sheet }

// Each feature has a fate. A pin stays as it was given, and any other name is placed or left out.
pub spec fn accounts_for_all(sheet: Sheet, fates: [Fate]) -> Bool {
  fates.size == sheet.features.size
    and every at, feature in sheet.features { accounts_for(feature, fates[at]) }
}

pub spec fn accounts_for(feature: Feature, fate: Fate) -> Bool {
  match fate {
    :unnamed => feature.name is none
    :pinned(pose) => feature.name is some(name) and name.pin is some(pin) and identical(pose, pin)
    :placed(_) | :left_out(_) => feature.name is some(name) and name.pin is none
  }
}

// Whether a feature's label is on the map, with a footprint that overlaps this one.
pub spec fn is_in_the_way(sheet: Sheet, feature: Feature, fate: Fate, footprint: Rect) -> Bool {
  feature.name is some(name)
    and fate is :pinned(pose) | :placed(pose)
    and footprint.overlaps(name.footprint_at(pose, sheet.spacing))
}

// A name that the library placed overlaps no other label, pinned or placed.
pub spec fn keeps_labels_apart(sheet: Sheet, fates: [Fate]) -> Bool {
  fates.size == sheet.features.size and every at, feature in sheet.features {
    if feature.name is some(name) and fates[at] is :placed(pose) {
      every other_at, other in sheet.features {
        other_at == at
          or not is_in_the_way(
            sheet,
            other,
            fates[other_at],
            name.footprint_at(pose, sheet.spacing),
          )
      }
    }
  }
}

// A name that the library placed is in the frame, off the clear areas, beside its own feature and
// away from its rivals. A peak's name doesn't lie along a trail.
pub spec fn uses_allowed_places(scene: Scene, fates: [Fate]) -> Bool {
  fates.size == scene.sheet.features.size and every at, feature in scene.sheet.features {
    if feature.name is some(name) and fates[at] is :placed(pose) {
      is_allowed(scene, at, name.rect_at(pose))
    }
  }
}

// A hiker who goes by what's nearest to a placed name finds its own feature before any other
// summit, and for a trail's name, before any other trail.
pub spec fn misleads_nobody(sheet: Sheet, fates: [Fate]) -> Bool {
  fates.size == sheet.features.size and every at, feature in sheet.features {
    if feature.name is some(name) and fates[at] is :placed(pose) {
      is_nearest_its_own(sheet.features, at, name.rect_at(pose))
    }
  }
}

spec fn is_nearest_its_own(features: [Feature], named: Size, rect: Rect) -> Bool {
  require named < features.size

  any own in features[named].shape.strokes() {
    is_apart(features, named, rect, rect.distance_to(own))
  }
}

pub proof fn allowed_places_mislead_nobody(scene: Scene, fates: [Fate]) {
  require uses_allowed_places(scene, fates)

  claim misleads_nobody(scene.sheet, fates)

  prove every at, feature in scene.sheet.features {
    if feature.name is some(name) and fates[at] is :placed(pose) {
      is_nearest_its_own(scene.sheet.features, at, name.rect_at(pose))
    }
  } by {
    if feature.name is some(name) and fates[at] is :placed(pose) {
      allowed_is_nearest_its_own(scene, at, name.rect_at(pose))
    }
  }
}

proof fn allowed_is_nearest_its_own(scene: Scene, named: Size, rect: Rect) {
  require named < scene.sheet.features.size, is_allowed(scene, named, rect)
  require 0.0 <= rect.half_height <= 1e12

  claim is_nearest_its_own(scene.sheet.features, named, rect)

  spec near = scene.sheet.gap + rect.half_height / 50.0
  spec far = 2.0 * scene.sheet.gap + rect.half_height
  prove near <= far and far.is_finite()
  if scene.sheet.features[named].shape.strokes().first_where(own => rect.is_near(own, near))
      is some(own) {
    prove every stroke: Stroke {
      if rect.is_near(stroke, rect.distance_to(own)) { rect.is_near(stroke, far) }
    } by {
      geometry.is_near_at_longer(rect, stroke, rect.distance_to(own), far)
    }
  }
}

// Whether one feature's name may take the room that another's needs.
pub spec fn may_displace(winner: Feature, loser: Feature) -> Bool {
  winner.name is some(kept)
    and loser.name is some(lost)
    and (kept.pin is not none
      or kept.importance > lost.importance
      or (kept.importance == lost.importance
        and (winner.shape is :peak(_) or loser.shape is :trail(_))))
}

// A name is left out only if it was offered no spot, or each of its spots is taken by a name that
// may displace it. The reason says which.
pub spec fn leaves_out_fairly(sheet: Sheet, offers: [Offer], fates: [Fate]) -> Bool {
  fates.size == sheet.features.size
    and offers.size == fates.size
    and every at, feature in sheet.features {
      if feature.name is some(name) and fates[at] is :left_out(reason) {
        match offers[at] {
          :lacking(lack) => reason == :no_spot(lack)
          :spots(list) => reason is :crowded_out(_) and every spot in list {
            any other_at, other in sheet.features {
              may_displace(other, feature)
                and is_in_the_way(
                  sheet,
                  other,
                  fates[other_at],
                  name.footprint_at(spot.pose, sheet.spacing),
                )
            }
          }
        }
      }
    }
}

// She's never told that a name lost its place to a lesser one, or to one that isn't on the map.
pub spec fn blames_fairly(sheet: Sheet, fates: [Fate]) -> Bool {
  fates.size == sheet.features.size and every at, feature in sheet.features {
    if fates[at] is :left_out(:crowded_out(winners)) {
      every winner in winners {
        winner < fates.size
          and fates[winner] is :pinned(_) | :placed(_)
          and may_displace(sheet.features[winner], feature)
      }
    }
  }
}

// She's warned of all that's wrong with each pin, and of nothing else.
pub spec fn warns_truly(scene: Scene, warnings: [Warning]) -> Bool {
  every warning: Warning { warnings.has(warning) == is_due(scene, warning) }
}

// A pin is judged as a placed name would be. If it's farther than the gap from its own feature, it
// has to be that much farther from the others.
pub spec fn is_due(scene: Scene, warning: Warning) -> Bool {
  at = warning.feature
  if at >= scene.sheet.features.size { return false }
  name = scene.sheet.features[at].name else return false
  pose = name.pin else return false
  rect = name.rect_at(pose)
  scene.is_obstacle(at, rect, max(scene.distance(at, rect), scene.sheet.gap), warning.obstacle)
}
