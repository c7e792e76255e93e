// The rules of NOTES.md, in terms of a sheet and the fates of its names. `place_labels` claims
// them.

part proofs/rules

import ./geometry { Rect, Stroke }
import ./judge { is_allowed, is_allowed_with, is_clear }
import ./label { Label, Leader }
import ./layout { Fate, Reason, Warning }
import ./offers { Offer, are_blocked, groups_due, is_full }
import ./scene { Scene, is_apart }
import ./sheet { Feature, Name, Peak, Pose, Sheet }
import ./spots { Spot, is_lined_up, is_on_the_map, is_owed, places }

// Each feature has a fate. A pin stays as it was given, and any other name is placed or left out.
pub spec fn accounts_for_all(sheet: Sheet, fates: [Fate]) -> Bool {
  fates.size == sheet.features.size
    and every at, feature in sheet.features { accounts_for(feature, fates[at]) }
}

pub spec fn accounts_for(feature: Feature, fate: Fate) -> Bool {
  match fate {
    :unnamed => feature.name is none
    :pinned(pose) => feature.name is some(name) and name.pin is some(pin) and identical(pose, pin)
    :placed(_) | :with_leader(_, _) | :left_out(_) =>
      feature.name is some(name) and name.pin is none
  }
}

// Whether a feature's label is on the map, and meets this one. A leader is part of its label.
pub spec fn is_in_the_way(sheet: Sheet, feature: Feature, fate: Fate, label: Label) -> Bool {
  feature.name is some(name)
    and fate is :pinned(pose) | :placed(pose) | :with_leader(pose, _)
    and label.meets(Label(name, pose, leader_in(fate), sheet.spacing))
}

spec fn leader_in(fate: Fate) -> Leader? {
  if fate is :with_leader(_, leader) { leader } else { none }
}

// A name that the library placed meets no other label, pinned or placed.
pub spec fn keeps_labels_apart(sheet: Sheet, fates: [Fate]) -> Bool {
  fates.size == sheet.features.size and every at, feature in sheet.features {
    if feature.name is some(name) and fates[at] is :placed(pose) | :with_leader(pose, _) {
      label = Label(name, pose, leader_in(fates[at]), sheet.spacing)
      every other_at, other in sheet.features {
        other_at == at or not is_in_the_way(sheet, other, fates[other_at], label)
      }
    }
  }
}

// A hiker who follows a leader comes to no other name and no other leader.
pub spec fn keeps_leaders_apart(sheet: Sheet, fates: [Fate]) -> Bool {
  fates.size == sheet.features.size and every at, fate in fates {
    if fate is :with_leader(_, leader) {
      every other_at, other in sheet.features {
        other_at == at or passes_by(leader, other, fates[other_at], sheet.spacing)
      }
    }
  }
}

spec fn passes_by(leader: Leader, feature: Feature, fate: Fate, spacing: F64) -> Bool {
  name = feature.name else return true
  match fate {
    :unnamed | :left_out(_) => true
    :pinned(pose) | :placed(pose) => not leader.crowds(name.rect_at(pose), spacing)
    :with_leader(pose, other) =>
      not leader.crowds(name.rect_at(pose), spacing) and not leader.crowds(other.rect(), spacing)
  }
}

// Each leader is one that's allowed, and so is the place of its name.
pub spec fn uses_allowed_leaders(scene: Scene, fates: [Fate]) -> Bool {
  fates.size == scene.sheet.features.size and every at, feature in scene.sheet.features {
    if feature.name is some(name) and fates[at] is :with_leader(pose, leader) {
      is_allowed_with(scene, at, name, pose, leader)
    }
  }
}

// A name that the library placed with no leader is in the frame, off the clear areas, beside its
// own feature and away from its rivals. A peak's name doesn't lie along a trail.
pub spec fn uses_allowed_places(scene: Scene, fates: [Fate]) -> Bool {
  fates.size == scene.sheet.features.size and every at, feature in scene.sheet.features {
    if feature.name is some(name) and fates[at] is :placed(pose) {
      is_allowed(scene, at, name.rect_at(pose))
    }
  }
}

// On a sheet with pixels, each peak's name that the library placed starts on a whole one.
pub spec fn lines_up_peaks(sheet: Sheet, fates: [Fate]) -> Bool {
  fates.size == sheet.features.size and every at, feature in sheet.features {
    if feature.shape is :peak(_)
        and feature.name is some(name)
        and fates[at] is :placed(pose) | :with_leader(pose, _) {
      is_lined_up(sheet, name, pose)
    }
  }
}

// A hiker who goes by what's nearest to a placed name finds its own feature before any other
// summit, and for a trail's name, before any other trail.
pub spec fn misleads_nobody(sheet: Sheet, fates: [Fate]) -> Bool {
  fates.size == sheet.features.size and every at, feature in sheet.features {
    if feature.name is some(name) and fates[at] is :placed(pose) {
      is_nearest_its_own(sheet.features, at, name.rect_at(pose))
    }
  }
}

spec fn is_nearest_its_own(features: [Feature], named: Size, rect: Rect) -> Bool {
  require named < features.size

  any own in features[named].shape.strokes() {
    is_apart(features, named, rect, rect.distance_to(own))
  }
}

// Whether one feature's name may take the room that another's needs.
pub spec fn may_displace(winner: Feature, loser: Feature) -> Bool {
  winner.name is some(kept)
    and loser.name is some(lost)
    and (kept.pin is not none
      or kept.importance > lost.importance
      or (kept.importance == lost.importance
        and (winner.shape is :peak(_) or loser.shape is :trail(_))))
}

// A name is left out only if it was offered no spot, or each of its spots is taken by a name that
// may displace it. The reason says which.
pub spec fn leaves_out_fairly(sheet: Sheet, offers: [Offer], fates: [Fate]) -> Bool {
  fates.size == sheet.features.size
    and offers.size == fates.size
    and every at, feature in sheet.features {
      if feature.name is some(name) and fates[at] is :left_out(reason) {
        match offers[at] {
          :lacking(lack) => reason == :no_spot(lack)
          :spots(list) => reason is :crowded_out(_) and every spot in list {
            any other_at, other in sheet.features {
              may_displace(other, feature)
                and is_in_the_way(
                  sheet,
                  other,
                  fates[other_at],
                  Label(name, spot.pose, spot.leader, sheet.spacing),
                )
            }
          }
        }
      }
    }
}

// Whether a place with no leader is taken by another name, which may displace this one.
spec fn is_lost(sheet: Sheet, fates: [Fate], at: Size, name: Name, pose: Pose) -> Bool {
  require fates.size == sheet.features.size, at < fates.size

  any winner, other in sheet.features {
    winner != at
      and may_displace(other, sheet.features[at])
      and is_on(sheet, fates, winner, name, pose, none)
  }
}

// She's never told that a name lost its place to a lesser one, or to one that isn't on the map.
pub spec fn blames_fairly(sheet: Sheet, fates: [Fate]) -> Bool {
  fates.size == sheet.features.size and every at, feature in sheet.features {
    if fates[at] is :left_out(:crowded_out(winners)) {
      every winner in winners {
        winner < fates.size
          and fates[winner] is :pinned(_) | :placed(_) | :with_leader(_, _)
          and may_displace(sheet.features[winner], feature)
      }
    }
  }
}

// The reason for leaving a name out is true of its places, whatever spots it was offered.
pub spec fn gives_true_reasons(scene: Scene, fates: [Fate]) -> Bool {
  fates.size == scene.sheet.features.size and every at, feature in scene.sheet.features {
    if feature.name is some(name) and fates[at] is :left_out(reason) {
      is_true_reason(scene, fates, at, name, reason)
    }
  }
}

spec fn is_true_reason(scene: Scene, fates: [Fate], at: Size, name: Name, reason: Reason) -> Bool {
  require fates.size == scene.sheet.features.size, at < fates.size

  shape = scene.sheet.features[at].shape
  places(scene.sheet, shape, name) returns _ and match (places(scene.sheet, shape, name), reason) {
    (:nowhere(lack), :no_spot(given)) => given == lack
    (:groups(usual), :no_spot(:blocked(obstacles))) =>
      are_blocked(scene, at, name, groups_due(scene, at, name, usual), obstacles)
    (:groups(usual), :crowded_out(winners)) =>
      is_crowded_out(scene, fates, at, name, groups_due(scene, at, name, usual), winners)
    else => false
  }
}

// Each group that has a clear place lost one to these winners, and each of them took one.
spec fn is_crowded_out(
  scene: Scene,
  fates: [Fate],
  at: Size,
  name: Name,
  groups: [List<Spot>],
  winners: [Size],
) -> Bool {
  require fates.size == scene.sheet.features.size, at < fates.size

  not winners.is_empty()
    and (every group in groups {
      (every place in group { not is_clear(scene, at, name, place) })
        or any winner in winners { took_from(scene, fates, winner, at, name, group) }
    })
    and every winner in winners {
      any group in groups { took_from(scene, fates, winner, at, name, group) }
    }
}

// Whether the winner's label is on one of a group's clear places.
spec fn took_from(
  scene: Scene,
  fates: [Fate],
  winner: Size,
  at: Size,
  name: Name,
  group: [Spot],
) -> Bool {
  require fates.size == scene.sheet.features.size, at < fates.size

  any place in group {
    is_clear(scene, at, name, place)
      and is_on(scene.sheet, fates, winner, name, place.pose, place.leader)
  }
}

// Whether a feature's label is in the way of a name in this pose.
spec fn is_on(
  sheet: Sheet,
  fates: [Fate],
  feature: Size,
  name: Name,
  pose: Pose,
  leader: Leader?,
) -> Bool {
  require fates.size == sheet.features.size

  feature < fates.size
    and is_in_the_way(
      sheet,
      sheet.features[feature],
      fates[feature],
      Label(name, pose, leader, sheet.spacing),
    )
}

// A summit on the map goes without its name only if each place around it is one where no name may
// go, or is taken by a name that may displace it. This doesn't depend on what the library tried.
pub spec fn spares_peaks(scene: Scene, fates: [Fate]) -> Bool {
  sheet = scene.sheet
  fates.size == sheet.features.size and every at, feature in sheet.features {
    if feature.shape is :peak(peak)
        and feature.name is some(name)
        and fates[at] is :left_out(_)
        and is_on_the_map(sheet.frame, peak) {
      has_no_room(scene, fates, at, peak, name)
    }
  }
}

// The same has to be so before its name is given a leader.
pub spec fn leads_as_a_last_resort(scene: Scene, fates: [Fate]) -> Bool {
  fates.size == scene.sheet.features.size and every at, feature in scene.sheet.features {
    if feature.shape is :peak(peak)
        and feature.name is some(name)
        and fates[at] is :with_leader(_, _) {
      has_no_room(scene, fates, at, peak, name)
    }
  }
}

spec fn has_no_room(scene: Scene, fates: [Fate], at: Size, peak: Peak, name: Name) -> Bool {
  require fates.size == scene.sheet.features.size, at < fates.size

  sheet = scene.sheet
  every pose: Pose {
    if is_owed(sheet, peak, name, pose) and is_allowed(scene, at, name.rect_at(pose)) {
      is_lost(sheet, fates, at, name, pose)
    }
  }
}

// She's warned of all that's wrong with each pin, and of nothing else.
pub spec fn warns_truly(scene: Scene, warnings: [Warning]) -> Bool {
  every warning: Warning { warnings.has(warning) == is_due(scene, warning) }
}

// A pin is judged as a placed name would be. If it's farther than the gap from its own feature, it
// has to be that much farther from the others. A trail with no line isn't far from anything.
pub spec fn is_due(scene: Scene, warning: Warning) -> Bool {
  at = warning.feature
  if at >= scene.sheet.features.size { return false }
  name = scene.sheet.features[at].name else return false
  pose = name.pin else return false
  rect = name.rect_at(pose)
  gap = max(scene.distance(at, rect) else 0.0, scene.sheet.gap)
  scene.is_obstacle(at, rect, gap, warning.obstacle)
}
