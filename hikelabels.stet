// Places the names of peaks and trails on a hiking map.

import ./placer/anneal
import ./placer/contest { Bid, Choice, Contest, Entrant, Rank }
import ./placer/pins { Clash }
import ./placer/scene { Obstacle, Scene }
import ./placer/sheet { Feature, Pose, Sheet }
import ./placer/spots { Lack, Offer, Spot }

// Why a name was left out.
pub type Reason =
  // It would have no place even if it were the only name.
  | no_spot(Lack)
  // Each of its spots is taken by one of these features' names, which are pinned or at least as
  // important.
  | crowded_out(List<Size>)

// What became of a feature's name.
pub type Fate = unnamed | pinned(Pose) | placed(Pose) | left_out(Reason)

// A pinned label that's where the library wouldn't have put it.
pub data Warning { feature: Size, obstacle: Obstacle }

pub data Layout {
  // The fate of each of the sheet's features, in the same order.
  fates: List<Fate>,
  warnings: List<Warning>,
}

pub type Outcome =
  // No two labels overlap.
  | finished(Layout)
  // These pins overlap, and the map isn't finished until she moves them. No other labels do.
  | draft(layout: Layout, clashes: List<Clash>)

// Chooses where each name goes, and which to leave out.
export fn place_labels(sheet: Sheet) -> Outcome {
  layout = lay_out(sheet)
  clashes = pins.clashes(sheet.features)
  if clashes.is_empty() { :finished(layout) } else { :draft(layout, clashes) }
}

fn lay_out(sheet: Sheet) -> Layout {
  scene = Scene.new(sheet)
  offers = List.filled_by(sheet.features.size, at => offer_for(scene, at))
  entrants = List.filled_by(offers.size, at => entrant(sheet, sheet.features[at], offers[at]))
  contest = Contest.new(entrants)
  choices = contest.settle(anneal.arrange(contest, sheet.sweeps, sheet.seed))
  fates =
    List.filled_by(offers.size, at => fate(sheet.features[at], offers[at], contest, choices, at))
  Layout { fates, warnings: warnings(scene) }
}

fn offer_for(scene: Scene, at: Size) -> Offer {
  name = scene.sheet.features[at].name else return :spots([])
  if name.pin is some(pose) {
    :spots([Spot { pose, cost: 0.0 }])
  } else {
    spots.offer(scene, at, name)
  }
}

fn fate(feature: Feature, offer: Offer, contest: Contest, choices: [Choice], at: Size) -> Fate {
  name = feature.name else return :unnamed
  if name.pin is some(pose) { return :pinned(pose) }
  match offer {
    :lacking(lack) => :left_out(:no_spot(lack))
    :spots(list) => {
      number = choices[at] else return :left_out(:crowded_out(contest.winners_over(choices, at)))
      :placed(list[number].pose)
    }
  }
}

fn warnings(scene: Scene) -> List<Warning> {
  var found = List<Warning>()
  for at, feature in scene.sheet.features {
    name = feature.name else continue
    pose = name.pin else continue
    rect = name.rect_at(pose)
    for obstacle in scene.obstacles(at, rect, scene.distance(at, rect)) {
      found.push(Warning { feature: at, obstacle })
    }
  }

  found
}

fn entrant(sheet: Sheet, feature: Feature, offer: Offer) -> Entrant {
  name = feature.name else return Entrant { rank: Rank {}, bids: [] }
  :spots(list) = offer else return Entrant { rank: Rank {}, bids: [] }
  bids = list.map(spot => Bid {
    footprint: name.footprint_at(spot.pose, sheet.spacing),
    cost: spot.cost,
  })

  is_pinned = name.pin is not none
  Entrant {
    rank: Rank { is_pinned, importance: name.importance, is_peak: feature.shape is :peak(_) },
    bids,
  }
}
