// Pinned names, their clashes and their warnings.

import random
import ../hikelabels { place_labels }
import ../placer/geometry { Bounds }
import ../placer/layout { Warning }
import ../placer/pins { Clash }
import ../placer/samples {
  area, fates_of, finished, name, peak, pinned, point, pose_of, sheet_of, summit, trail,
}
import ../placer/sheet { Name, Pose, Sheet }

test "a pin stays put, and the most important name makes way for it" {
  fates = fates_of(sheet_of([
    peak(200.0, 200.0, name(Int.max_value())),
    peak(280.0, 195.0, pinned(240.1, 195.7, 0.1)),
  ]))

  expect fates[1] == :pinned(Pose { center: point(240.1, 195.7), angle: 0.1 })
  expect pose_of(fates[0]).center.x < 200.0
}

test "a name that a pin leaves no room for is left out, and the pin is blamed" {
  banner = Name { ..pinned(200.0, 200.0), width: 200.0, height: 60.0 }
  fates = fates_of(sheet_of([peak(200.0, 200.0, name(9)), peak(200.0, 240.0, banner)]))
  expect fates[0] == :left_out(:crowded_out([1]))
}

test "a peak with just one usual place moves a hair from it to fit beside a pin" {
  frame = Bounds { left: 296.0, top: 294.0, right: 400.0, bottom: 306.0 }
  features = [summit(), peak(500.0, 500.0, pinned(340.0, 311.9))]
  center = pose_of(fates_of(Sheet { ..sheet_of(features), frame })[0]).center
  expect center.x == 336.0 and 299.5 < center.y < 299.9
}

test "pins that overlap both stay, and make the map a draft" {
  sheet = sheet_of([
    peak(60.0, 100.0, pinned(100.0, 100.0)),
    peak(190.0, 100.0, pinned(150.0, 100.0)),
    summit(),
  ])

  :draft(layout, clashes) = place_labels(sheet) else panic("expected a draft")
  expect clashes == [Clash { first: 0, second: 1 }]
  expect layout.fates is [:pinned(_), :pinned(_), :placed(_)]
}

test "pins that only touch don't clash" {
  stacked = [peak(60.0, 100.0, pinned(100.0, 100.0)), peak(140.0, 110.0, pinned(100.0, 110.0))]
  expect place_labels(sheet_of(stacked)) is :finished(_)
}

test "a pin stays on a clear area and over the edge, with a warning for each" {
  layout =
    finished(sheet_of([peak(50.0, 200.0, pinned(10.0, 200.0))], [area(0.0, 0.0, 9.0, 400.0)]))
  expect layout.fates is [:pinned(_)]
  expect layout.warnings.map(warning => warning.obstacle) == [:edge, :clear_area(0)]
}

test "a pin that's as near another summit as its own gets a warning" {
  features = [peak(200.0, 200.0, pinned(260.0, 200.0)), peak(320.0, 200.0, none)]
  expect finished(sheet_of(features)).warnings == [Warning { feature: 0, obstacle: :neighbor(1) }]

  nearer = [peak(224.0, 200.0, pinned(260.0, 200.0)), features[1]]
  expect finished(sheet_of(nearer)).warnings.is_empty()
}

test "a pin that's tight against its summit is still held to the sheet's gap" {
  tight = peak(224.5, 200.0, pinned(260.0, 200.0))
  for neighbor in [peak(302.5, 200.0, none), trail([(230, 208), (290, 208)], none)] {
    expect finished(sheet_of([tight, neighbor])).warnings
      == [Warning { feature: 0, obstacle: :neighbor(1) }]
  }
}

test "a pin that's far from its summit stays there, and gets no warning for that" {
  layout = finished(sheet_of([peak(50.0, 50.0, pinned(500.0, 500.0))]))
  expect layout.fates == [:pinned(Pose { center: point(500.0, 500.0), angle: 0.0 })]
  expect layout.warnings.is_empty()
}

test "a pin whose trail has no line is only warned of neighbors that are near it" {
  for lineless in [trail([], pinned(100.0, 100.0)), trail([(100, 90)], pinned(100.0, 100.0))] {
    features = [lineless, peak(140.0, 100.0, none), peak(550.0, 550.0, none)]
    expect finished(sheet_of(features)).warnings == [Warning { feature: 0, obstacle: :neighbor(1) }]
  }
}

test "what's far from both a pin and its feature never changes the pin's warnings" (seed: u32) {
  var rng = random.new(seed)
  corners = List.filled_by(rng.below(4), _ => (F64(rng.below(100)), F64(rng.below(100))))
  label = pinned(100.0 * rng.float(), 100.0 * rng.float(), rng.float())
  own = if rng.chance(0.3) { peak(50.0, 50.0, label) } else { trail(corners, label) }
  nearby = [own, peak(100.0 * rng.float(), 50.0, none), trail([(0, 80), (100, 80)], none)]
  far_off = [peak(550.0, 550.0, none), trail([(0, 590), (600, 590)], none)]
  expect finished(sheet_of(nearby[..] + far_off)).warnings == finished(sheet_of(nearby)).warnings
}
