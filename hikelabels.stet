// Places the names of peaks and trails on a hiking map.

import ./placer/contest { Bid, Contest, Entrant, Rank }
import ./placer/pins { Clash }
import ./placer/sheet { Feature, Pose, Sheet }
import ./placer/spots { Spot }

// Why a name was left out.
pub type Reason =
  // Each of its spots is taken by one of these features' names, which are pinned or at least as
  // important.
  | crowded_out(List<Size>)

// What became of a feature's name.
pub type Fate = unnamed | pinned(Pose) | placed(Pose) | left_out(Reason)

pub data Layout {
  // The fate of each of the sheet's features, in the same order.
  fates: List<Fate>,
}

pub type Outcome =
  // No two labels overlap.
  | finished(Layout)
  // These pins overlap, and the map isn't finished until she moves them. No other labels do.
  | draft(layout: Layout, clashes: List<Clash>)

// Chooses where each name goes, and which to leave out.
export fn place_labels(sheet: Sheet) -> Outcome {
  layout = lay_out(sheet)
  clashes = pins.clashes(sheet.features)
  if clashes.is_empty() { :finished(layout) } else { :draft(layout, clashes) }
}

fn lay_out(sheet: Sheet) -> Layout {
  offers = sheet.features.map(feature => spots_for(sheet, feature))
  entrants = List.filled_by(offers.size, at => entrant(sheet, sheet.features[at], offers[at]))
  contest = Contest.new(entrants)
  choices = contest.settle()
  fates: List<Fate> = List.filled_by(offers.size, at => {
    name = sheet.features[at].name else return :unnamed
    if name.pin is some(pose) { return :pinned(pose) }
    number = choices[at] else return :left_out(:crowded_out(contest.winners_over(choices, at)))
    :placed(offers[at][number].pose)
  })

  Layout { fates }
}

fn spots_for(sheet: Sheet, feature: Feature) -> List<Spot> {
  name = feature.name else return []
  if name.pin is some(pose) { return [Spot { pose, cost: 0.0 }] }
  :peak(peak) = feature.shape
  spots.around_peak(peak, name, sheet.gap).sorted_by(spot => spot.cost)
}

fn entrant(sheet: Sheet, feature: Feature, offer: [Spot]) -> Entrant {
  name = feature.name else return Entrant { rank: Rank {}, bids: [] }
  bids = offer.map(spot => Bid {
    footprint: name.rect_at(spot.pose, sheet.spacing / 2.0),
    cost: spot.cost,
  })

  Entrant { rank: Rank { is_pinned: name.pin is not none, importance: name.importance }, bids }
}
