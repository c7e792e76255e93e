// Finds the pinned labels that overlap each other.

import ./geometry { Rect }
import ./index { Index }
import ./sheet { Feature }

// Two features whose pinned labels overlap. `first` comes before `second` in the sheet.
pub data Clash { first: Size, second: Size }

// Pins may be closer than the sheet's spacing, since she may want two names tight together.
pub fn clashes(features: [Feature]) -> List<Clash> {
  rects = features.map(pinned_rect)
  index = Index.new(rects.map(pinned => if pinned is some(rect) { [rect.bounds] } else { [] }))
  var found = List<Clash>()
  for first, pinned in rects {
    rect = pinned else continue
    for part in index.parts_in(rect.bounds) {
      if part.feature > first and rects[part.feature] is some(other) and rect.overlaps(other) {
        found.push(Clash { first, second: part.feature })
      }
    }
  }

  found.sorted_by(clash => (clash.first, clash.second))
}

fn pinned_rect(feature: Feature) -> Rect? {
  name = try feature.name
  name.rect_at(try name.pin)
}
