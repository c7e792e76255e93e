// Places the names of peaks and trails on a hiking map.

import ./placer/contest { Bid, Contest, Entrant, Rank }
import ./placer/sheet { Feature, Pose, Sheet }
import ./placer/spots { Spot }

// Why a name was left out.
pub type Reason =
  // Each of its spots is taken by one of these features' names, none of them less important.
  | crowded_out(List<Size>)

// What became of a feature's name.
pub type Fate = unnamed | placed(Pose) | left_out(Reason)

// Chooses where each name goes, and which to leave out. Returns a fate for each of the sheet's
// features, in the same order.
export fn place_labels(sheet: Sheet) -> List<Fate> {
  offers = sheet.features.map(feature => spots_for(sheet, feature))
  contest =
    Contest.new(List.filled_by(offers.size, at => entrant(sheet, sheet.features[at], offers[at])))
  choices = contest.settle()
  List.filled_by(offers.size, at => {
    if sheet.features[at].name is none { return :unnamed }
    number = choices[at] else return :left_out(:crowded_out(contest.winners_over(choices, at)))
    :placed(offers[at][number].pose)
  })
}

fn spots_for(sheet: Sheet, feature: Feature) -> List<Spot> {
  name = feature.name else return []
  :peak(peak) = feature.shape
  spots.around_peak(peak, name, sheet.gap).sorted_by(spot => spot.cost)
}

fn entrant(sheet: Sheet, feature: Feature, offer: [Spot]) -> Entrant {
  name = feature.name else return Entrant { rank: Rank { importance: 0 }, bids: [] }
  bids = offer.map(spot => Bid {
    footprint: name.rect_at(spot.pose, sheet.spacing / 2.0),
    cost: spot.cost,
  })

  Entrant { rank: Rank { importance: name.importance }, bids }
}
