// Finds the pinned labels that overlap each other.

import ./geometry { Bounds, Rect }
import ./index { Index, Part }
import ./sheet { Feature }

// Two features whose pinned labels overlap. `first` comes before `second` in the sheet.
pub data Clash { first: Size, second: Size }

// Whether both features have pinned names, and those overlap.
pub spec fn do_pins_overlap(a: Feature, b: Feature) -> Bool {
  a.name is some(a_name)
    and a_name.pin is some(a_pin)
    and b.name is some(b_name)
    and b_name.pin is some(b_pin)
    and a_name.rect_at(a_pin).overlaps(b_name.rect_at(b_pin))
}

// Whether each clash in a list is real.
pub spec fn are_real(features: [Feature], listed: [Clash]) -> Bool {
  every clash in listed {
    clash.first < clash.second < features.size
      and do_pins_overlap(features[clash.first], features[clash.second])
  }
}

// Whether a list has every two pins that overlap.
pub spec fn are_complete(features: [Feature], listed: [Clash]) -> Bool {
  every first in 0..features.size {
    every second in first + 1..features.size {
      if do_pins_overlap(features[first], features[second]) { listed.has(Clash { first, second }) }
    }
  }
}

// Pins may be closer than the sheet's spacing, since she may want two names tight together.
pub fn clashes(features: [Feature]) -> List<Clash> {
  claim are_real(features, result) and are_complete(features, result)

  rects = features.map(pinned_rect)
  index = Index.new(rects.map(pinned => if pinned is some(rect) { [rect.bounds] } else { [] }))

  var found = List<Clash>()
  for first in 0..features.size {
    invariant every done in 0..first {
      every second in done + 1..features.size {
        if do_pins_overlap(features[done], features[second]) {
          found.has(Clash { first: done, second })
        }
      }
    }

    found.append(clashes_from(features, index, first))
  }

  found
}

spec fn is_indexed(features: [Feature], index: Index) -> Bool {
  every at, feature in features {
    every area: Bounds {
      if pinned_rect(feature) is some(rect) and rect.bounds.meets(area) {
        index.finds(area, Part { feature: at, number: 0 })
      }
    }
  }
}

// Returns one pin's clashes with those that come after it.
fn clashes_from(features: [Feature], index: Index, first: Size) -> List<Clash> {
  require first < features.size
  proved require is_indexed(features, index)

  claim are_real(features, result)
  claim every second in first + 1..features.size {
    if do_pins_overlap(features[first], features[second]) { result.has(Clash { first, second }) }
  }

  rect = pinned_rect(features[first]) else return []
  nearby = index.parts_in(rect.bounds)

  // Pins that overlap have bounds that meet, so the index finds them.
  prove every second in first + 1..features.size {
    if do_pins_overlap(features[first], features[second]) {
      nearby.has(Part { feature: second, number: 0 })
    }
  }

  nearby
    .filter(
      part => part.feature > first
        and pinned_rect(features[part.feature]) is some(other)
        and rect.overlaps(other)
    )
    .map(part => Clash { first, second: part.feature })
    .sorted_by(clash => clash.second)
}

fn pinned_rect(feature: Feature) -> Rect? {
  name = try feature.name
  name.rect_at(try name.pin)
}
