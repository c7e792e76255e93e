// Places the names of peaks and trails on a hiking map.

import ./placer/anneal
import ./placer/contest { Bid, Choice, Contest, Entrant, Rank, blocks }
import ./placer/judge { is_allowed_at }
import ./placer/label { Label }
import ./placer/layout { Fate, Layout, Outcome, Warning }
import ./placer/offers { Offer, offer_for }
import ./placer/pins
import ./placer/rules
import ./placer/scene { Scene }
import ./placer/sheet { Feature, Sheet }
import ./placer/spots { Spot, is_lined_up }

// Chooses where each name goes, and which to leave out. The same sheet always gives the same
// outcome.
export fn place_labels(sheet: Sheet) -> Outcome {
  claim keeps_the_rules(Scene.new(sheet), offers_in(Scene.new(sheet)), layout_in(result).fates)
  claim rules.warns_truly(Scene.new(sheet), layout_in(result).warnings)
  claim match result {
    :finished(_) => pins.are_complete(sheet.features, [])
    :draft(_, clashes) => clashes.size > 0
      and pins.are_real(sheet.features, clashes)
      and pins.are_complete(sheet.features, clashes)
  }

  scene = Scene.new(sheet)
  offers = offers_in(scene)
  layout = Layout { fates: decide(scene, offers), warnings: warnings_in(scene) }
  proof rules.full_offers_give_true_reasons(scene, offers, layout.fates)
  proof rules.true_reasons_spare_peaks(scene, layout.fates)
  proof rules.full_offers_make_leaders_a_last_resort(scene, offers, layout.fates)
  proof rules.labels_apart_keep_leaders_apart(sheet, layout.fates)

  clashes = pins.clashes(sheet.features)
  if clashes.is_empty() { :finished(layout) } else { :draft(layout, clashes) }
}

spec fn layout_in(outcome: Outcome) -> Layout {
  match outcome {
    :finished(layout) | :draft(layout, _) => layout
  }
}

spec fn keeps_the_rules(scene: Scene, offers: [Offer], fates: [Fate]) -> Bool {
  sheet = scene.sheet
  rules.accounts_for_all(sheet, fates)
    and rules.keeps_labels_apart(sheet, fates)
    and rules.uses_allowed_places(scene, fates)
    and rules.misleads_nobody(sheet, fates)
    and rules.leaves_out_fairly(sheet, offers, fates)
    and rules.blames_fairly(sheet, fates)
    and rules.gives_true_reasons(scene, fates)
    and rules.spares_peaks(scene, fates)
    and rules.uses_allowed_leaders(scene, fates)
    and rules.keeps_leaders_apart(sheet, fates)
    and rules.leads_as_a_last_resort(scene, fates)
    and rules.lines_up_peaks(sheet, fates)
}

// Returns each feature's offer. A pin's one spot is where it's pinned.
fn offers_in(scene: Scene) -> List<Offer> {
  claim are_sound(scene, result)
  claim rules.are_full(scene, result)

  List.filled_by(scene.sheet.features.size, at => {
    name = scene.sheet.features[at].name else return :spots([])
    pose = name.pin else return offer_for(scene, at, name)
    :spots([Spot { pose, cost: 0.0 }])
  })
}

spec fn are_sound(scene: Scene, offers: [Offer]) -> Bool {
  offers.size == scene.sheet.features.size and every at, feature in scene.sheet.features {
    if feature.name is some(name) {
      match (name.pin, offers[at]) {
        (some(pin), offer) =>
          offer is :spots([spot]) and identical(spot.pose, pin) and spot.leader is none
        (none, :spots(list)) => every spot in list {
          is_allowed_at(scene, at, name, spot)
            and (feature.shape is :trail(_) or is_lined_up(scene.sheet, name, spot.pose))
        }
        (none, :lacking(_)) => true
      }
    }
  }
}

fn decide(scene: Scene, offers: [Offer]) -> List<Fate> {
  proved require are_sound(scene, offers)

  claim rules.accounts_for_all(scene.sheet, result)
  claim rules.keeps_labels_apart(scene.sheet, result)
  claim rules.uses_allowed_places(scene, result)
  claim rules.misleads_nobody(scene.sheet, result) by {
    rules.allowed_places_mislead_nobody(scene, result)
  }

  claim rules.leaves_out_fairly(scene.sheet, offers, result)
  claim rules.blames_fairly(scene.sheet, result)
  claim rules.names_the_winners(scene.sheet, offers, result)
  claim rules.uses_allowed_leaders(scene, result)
  claim rules.leads_fairly(scene.sheet, offers, result)
  claim rules.lines_up_peaks(scene.sheet, result)

  sheet = scene.sheet
  contest =
    Contest.new(List.filled_by(offers.size, at => entrant(sheet, sheet.features[at], offers[at])))
  choices = contest.settle(anneal.arrange(contest, sheet.sweeps, sheet.seed))
  fates =
    List.filled_by(offers.size, at => fate(sheet.features[at], offers[at], contest, choices, at))

  // The contest's terms and the map's say the same.
  prove every at, feature in sheet.features {
    every label: Label {
      blocks(contest.entrants[at], choices[at], label)
        == rules.is_in_the_way(sheet, feature, fates[at], label)
    }
  }

  // So the contest's last resort is the map's.
  prove every at, feature in sheet.features {
    if fates[at] is :with_leader(_, _) and offers[at] is :spots(list) {
      every number, spot in list {
        spot.leader is not none or any other, rival in contest.entrants {
          other != at
            and rules.may_displace(sheet.features[other], feature)
            and blocks(rival, choices[other], contest.entrants[at].bids[number].label)
        }
      }
    }
  }

  fates
}

fn entrant(sheet: Sheet, feature: Feature, offer: Offer) -> Entrant {
  name = feature.name else return Entrant { rank: Rank {}, bids: [] }
  :spots(list) = offer else return Entrant { rank: Rank {}, bids: [] }
  bids = list.map(spot => Bid {
    label: Label(name, spot.pose, spot.leader, sheet.spacing),
    cost: spot.cost,
  })

  is_pinned = name.pin is not none
  is_peak = feature.shape is :peak(_)
  Entrant { rank: Rank { is_pinned, importance: name.importance, is_peak }, bids }
}

fn fate(feature: Feature, offer: Offer, contest: Contest, choices: [Choice], at: Size) -> Fate {
  name = feature.name else return :unnamed
  if name.pin is some(pose) { return :pinned(pose) }
  match offer {
    :lacking(lack) => :left_out(:no_spot(lack))
    :spots(list) => {
      number = choices[at] else return :left_out(:crowded_out(contest.winners_over(choices, at)))
      spot = list[number]
      if spot.leader is some(leader) { :with_leader(spot.pose, leader) } else { :placed(spot.pose) }
    }
  }
}

fn warnings_in(scene: Scene) -> List<Warning> {
  claim rules.warns_truly(scene, result)

  var found = List<Warning>()
  for at in 0..scene.sheet.features.size {
    invariant every warning: Warning {
      found.has(warning) == (warning.feature < at and rules.is_due(scene, warning))
    }

    found.append(warnings_of(scene, at))
  }

  found
}

fn warnings_of(scene: Scene, at: Size) -> List<Warning> {
  require at < scene.sheet.features.size

  claim every warning: Warning {
    result.has(warning) == (warning.feature == at and rules.is_due(scene, warning))
  }

  name = scene.sheet.features[at].name else return []
  pose = name.pin else return []
  rect = name.rect_at(pose)
  gap = scene.gap_at(at, rect)
  scene.obstacles(at, rect, gap).map(obstacle => Warning { feature: at, obstacle })
}
