// Shows how some of the map's rules follow from the others, and from the facts about offers that
// come first here. Those are only steps, which `place_labels` doesn't claim.

part of rules

// Each name that isn't pinned was offered all that it's due.
pub spec fn are_full(scene: Scene, offers: [Offer]) -> Bool {
  offers.size == scene.sheet.features.size and every at, feature in scene.sheet.features {
    if feature.name is some(name) and name.pin is none { is_full(scene, at, name, offers[at]) }
  }
}

// A name has a leader only if each of its spots without one is taken by a name that may displace
// it.
pub spec fn leads_fairly(sheet: Sheet, offers: [Offer], fates: [Fate]) -> Bool {
  fates.size == sheet.features.size
    and offers.size == fates.size
    and every at, feature in sheet.features {
      if feature.name is some(name) and fates[at] is :with_leader(_, _) {
        offers[at] is :spots(list) and every spot in list {
          spot.leader is not none or is_lost(sheet, fates, at, name, spot.pose)
        }
      }
    }
}

// The names that are blamed are on a name's spots, and between them they're on all of those.
pub spec fn names_the_winners(sheet: Sheet, offers: [Offer], fates: [Fate]) -> Bool {
  fates.size == sheet.features.size
    and offers.size == fates.size
    and every at, feature in sheet.features {
      if feature.name is some(name)
          and fates[at] is :left_out(:crowded_out(winners))
          and offers[at] is :spots(list) {
        took_all(sheet, fates, winners, name, list)
      }
    }
}

spec fn took_all(sheet: Sheet, fates: [Fate], winners: [Size], name: Name, list: [Spot]) -> Bool {
  require fates.size == sheet.features.size

  (every spot in list {
    any winner in winners { is_on(sheet, fates, winner, name, spot.pose, spot.leader) }
  })
    and every winner in winners {
      any spot in list { is_on(sheet, fates, winner, name, spot.pose, spot.leader) }
    }
}

pub proof fn allowed_places_mislead_nobody(scene: Scene, fates: [Fate]) {
  require uses_allowed_places(scene, fates)

  claim misleads_nobody(scene.sheet, fates)

  prove every at, feature in scene.sheet.features {
    if feature.name is some(name) and fates[at] is :placed(pose) {
      is_nearest_its_own(scene.sheet.features, at, name.rect_at(pose))
    }
  } by {
    if feature.name is some(name) and fates[at] is :placed(pose) {
      allowed_is_nearest_its_own(scene, at, name.rect_at(pose))
    }
  }
}

proof fn allowed_is_nearest_its_own(scene: Scene, named: Size, rect: Rect) {
  require named < scene.sheet.features.size, is_allowed(scene, named, rect)
  require 0.0 <= rect.half_height <= 1e12

  claim is_nearest_its_own(scene.sheet.features, named, rect)

  spec near = judge.farthest_beside(scene.sheet, rect, scene.sheet.features[named])
  spec is_moved = scene.sheet.pixel_for(scene.sheet.features[named].shape) is not none
  spec far = if is_moved {
    scene.room_once_moved(named, rect)
  } else {
    2.0 * scene.sheet.gap + rect.half_height
  }

  if scene.sheet.features[named].shape.strokes().first_where(own => rect.is_near(own, near))
      is some(own) {
    prove near <= 1e13
    prove if is_moved {
      scene.distance(named, rect) is some(least) and identical(least, rect.distance_to(own))
    }

    if is_moved {
      room_exceeds(rect.distance_to(own), scene.sheet.gap, rect.half_height)
    }

    prove if not is_moved { near <= far and far.is_finite() }
    prove rect.distance_to(own) <= far and far.is_finite()
    prove every stroke: Stroke {
      if rect.is_near(stroke, rect.distance_to(own)) { rect.is_near(stroke, far) }
    } by {
      geometry.is_near_at_longer(rect, stroke, rect.distance_to(own), far)
    }
  }
}

proof fn room_exceeds(distance: F64, gap: F64, half_height: F64) {
  require distance <= 1e13, 0.0 < gap <= 1e12, 0.0 <= half_height <= 1e12

  spec room = 2.0 * max(distance, gap) + half_height
  claim distance <= room and room.is_finite()
}

pub proof fn full_offers_give_true_reasons(scene: Scene, offers: [Offer], fates: [Fate]) {
  require are_full(scene, offers), accounts_for_all(scene.sheet, fates)
  require leaves_out_fairly(scene.sheet, offers, fates),
    names_the_winners(scene.sheet, offers, fates)

  claim gives_true_reasons(scene, fates)

  prove every at, feature in scene.sheet.features {
    if feature.name is some(name) and fates[at] is :left_out(reason) {
      is_true_reason(scene, fates, at, name, reason)
    }
  } by {
    if feature.name is some(name)
        and fates[at] is :left_out(:crowded_out(winners))
        and offers[at] is :spots(list)
        and places(scene.sheet, feature.shape, name) is :groups(usual) {
      taking_all_crowds_out(
        scene,
        fates,
        at,
        name,
        groups_due(scene, at, name, usual),
        list,
        winners,
      )
    }
  }
}

proof fn taking_all_crowds_out(
  scene: Scene,
  fates: [Fate],
  at: Size,
  name: Name,
  groups: [List<Spot>],
  list: List<Spot>,
  winners: [Size],
) {
  require fates.size == scene.sheet.features.size, at < fates.size
  require offers.is_best_of(scene, at, name, groups, :spots(list))
  require took_all(scene.sheet, fates, winners, name, list)

  claim is_crowded_out(scene, fates, at, name, groups, winners)
}

pub proof fn true_reasons_spare_peaks(scene: Scene, fates: [Fate]) {
  require gives_true_reasons(scene, fates), blames_fairly(scene.sheet, fates)

  claim spares_peaks(scene, fates)

  prove every at, feature in scene.sheet.features {
    if feature.shape is :peak(peak)
        and feature.name is some(name)
        and fates[at] is :left_out(_)
        and is_on_the_map(scene.sheet.frame, peak) {
      has_no_room(scene, fates, at, peak, name)
    }
  } by {
    if feature.shape is :peak(peak)
        and feature.name is some(name)
        and fates[at] is :left_out(reason) {
      true_reason_leaves_no_room(scene, fates, at, peak, name, reason)
    }
  }
}

proof fn true_reason_leaves_no_room(
  scene: Scene,
  fates: [Fate],
  at: Size,
  peak: Peak,
  name: Name,
  reason: Reason,
) {
  require fates.size == scene.sheet.features.size, at < fates.size
  require scene.sheet.features[at].shape is :peak(summit) and identical(summit, peak)
  require is_on_the_map(scene.sheet.frame, peak), is_true_reason(scene, fates, at, name, reason)
  require fates[at] is :left_out(_)
  require if reason is :crowded_out(winners) {
    every winner in winners {
      winner < fates.size and may_displace(scene.sheet.features[winner], scene.sheet.features[at])
    }
  }

  claim has_no_room(scene, fates, at, peak, name)

  prove every spot: Spot {
    if spot.sway == 0.0 and spot.leader is none and is_allowed(scene, at, name.rect_at(spot.pose)) {
      is_clear(scene, at, name, spot)
    }
  } by {
    judge.allowed_is_clear(scene, at, name, spot)
  }

  spec found = places(scene.sheet, scene.sheet.features[at].shape, name)
  prove spots.are_around(scene.sheet, peak, name, found)
  if found is :groups(groups) {
    prove every group in groups {
      if group is [spot]
          and spot.sway == 0.0
          and spot.leader is none
          and is_allowed(scene, at, name.rect_at(spot.pose)) {
        is_lost(scene.sheet, fates, at, name, spot.pose)
      }
    } by {
      if group is [spot]
          and spot.sway == 0.0
          and spot.leader is none
          and is_allowed(scene, at, name.rect_at(spot.pose)) {
        prove is_clear(scene, at, name, group[0])
        prove reason is :crowded_out(winners)
          and any winner in winners { took_from(scene, fates, winner, at, name, group) }
      }
    }
  }
}

pub proof fn full_offers_make_leaders_a_last_resort(scene: Scene, offers: [Offer], fates: [Fate]) {
  require are_full(scene, offers), accounts_for_all(scene.sheet, fates)
  require leads_fairly(scene.sheet, offers, fates)

  claim leads_as_a_last_resort(scene, fates)

  prove every at, feature in scene.sheet.features {
    if feature.shape is :peak(peak)
        and feature.name is some(name)
        and fates[at] is :with_leader(_, _) {
      has_no_room(scene, fates, at, peak, name)
    }
  } by {
    if feature.shape is :peak(peak)
        and feature.name is some(name)
        and fates[at] is :with_leader(_, _)
        and offers[at] is :spots(list) {
      losing_all_leaves_no_room(scene, fates, at, peak, name, list)
    }
  }
}

proof fn losing_all_leaves_no_room(
  scene: Scene,
  fates: [Fate],
  at: Size,
  peak: Peak,
  name: Name,
  list: List<Spot>,
) {
  require fates.size == scene.sheet.features.size, at < fates.size
  require scene.sheet.features[at].shape is :peak(summit) and identical(summit, peak)
  require is_full(scene, at, name, :spots(list))
  require every spot in list {
    spot.leader is not none or is_lost(scene.sheet, fates, at, name, spot.pose)
  }

  claim has_no_room(scene, fates, at, peak, name)

  spec found = places(scene.sheet, scene.sheet.features[at].shape, name)
  prove spots.are_around(scene.sheet, peak, name, found)
  if found is :groups(groups) {
    prove every group in groups {
      if group is [spot]
          and spot.sway == 0.0
          and spot.leader is none
          and is_allowed(scene, at, name.rect_at(spot.pose)) {
        is_lost(scene.sheet, fates, at, name, spot.pose)
      }
    } by {
      if group is [spot]
          and spot.sway == 0.0
          and spot.leader is none
          and is_allowed(scene, at, name.rect_at(spot.pose)) {
        judge.allowed_is_clear(scene, at, name, spot)

        // A clear place that's alone in its group has to be the one that's offered.
        prove any offered in list {
          identical(offered.pose, spot.pose) and offered.leader is none
        }
      }
    }
  }
}

pub proof fn labels_apart_keep_leaders_apart(sheet: Sheet, fates: [Fate]) {
  require accounts_for_all(sheet, fates), keeps_labels_apart(sheet, fates)

  claim keeps_leaders_apart(sheet, fates)
}
