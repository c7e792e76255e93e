// A peak's name may cross a trail, but may not lie along one.

import math { pi }
import random
import ../placer/geometry { Point, Rect }
import ../placer/layout { Layout, Warning }
import ../placer/samples {
  area, fates_of, finished, name, peak, pinned, point, points, pose_of, sheet_of, summit, trail,
}
import ../placer/sheet { Feature, Margin, Name, Pose }

test "a peak's name takes the side that no trail crosses" {
  fates = fates_of(sheet_of([peak(200.0, 200.0), trail([(230, 0), (230, 600)], none)]))
  expect pose_of(fates[0]).center.x < 170.0
}

test "a summit is still named when trails run over it from all sides" {
  ends =
    points([(0, 300), (0, 0), (300, 0), (600, 0), (600, 300), (600, 600), (300, 600), (0, 600)])
  trails = ends.map(end => trail([(300, 300), (end.x, end.y)], none))
  expect fates_of(sheet_of(trails + [summit()])).last() is some(:placed(_))
}

test "a peak's name never lies along a trail" {
  trails = [191.0, 200.0, 209.0].map(y => trail([(0, y), (600, y)], none))
  fates = fates_of(sheet_of(trails + [peak(200.0, 200.0)]))
  expect fates[3] is :left_out(:no_spot(:blocked(obstacles))) and obstacles.size == 3
}

// The only room for the summit's name is to its right, where a trail runs down the sheet.
fn crossed(label: Name, trail_width: Margin) -> Layout {
  features = [summit(label), trail([(313, 100), (313, 500)], none, trail_width)]
  finished(sheet_of(features, [area(0.0, 0.0, 305.0, 600.0)]))
}

const k2 = Name { width: 14.0, height: 10.0, importance: 1 }
const on_the_trail = Pose { center: Point { x: 313.0, y: 300.0 }, angle: 0.0 }

test "a wide trail may not cover most of a short name, and a pin there gets a warning" {
  expect crossed(k2, 8.0).fates[0] is :left_out(:no_spot(:blocked(obstacles)))
    and obstacles.has(:neighbor(1))

  layout = crossed(Name { ..k2, pin: on_the_trail }, 8.0)
  expect layout.fates[0] == :pinned(on_the_trail)
  expect layout.warnings == [Warning { feature: 0, obstacle: :neighbor(1) }]
}

test "a thin trail may cross a short name, and a wide one a long name" {
  expect crossed(k2, 2.0).fates[0] == :placed(on_the_trail)
  expect crossed(Name { ..k2, pin: on_the_trail }, 2.0).warnings.is_empty()
  expect pose_of(crossed(name(), 8.0).fates[0]).center == point(336.0, 300.0)
}

test "a trail may be along exactly half of a name, and no more" {
  path = trail([(312, 100), (312, 500)], none)
  half = summit(Name { ..pinned(312.0, 300.0), width: 12.0 })
  expect finished(sheet_of([half, path])).warnings.is_empty()

  over_half = summit(Name { ..pinned(312.0, 300.0), width: 11.9 })
  expect finished(sheet_of([over_half, path])).warnings
    == [Warning { feature: 0, obstacle: :neighbor(1) }]
}

// Cuts a name into 200 slices from top to bottom, and counts those within the gap of a trail.
fn slices_along(trails: [Feature], label: Name, pose: Pose) -> Int {
  ink = trails.flat_map(it => it.shape.strokes())
  along = point(pose.angle.cos(), pose.angle.sin())
  slices = List.filled_by(200, at => {
    center = pose.center + along * (label.width * (F64(at) - 99.5) / 200.0)
    Rect.new(center, pose.angle, 0.0, label.height)
  })

  slices.count(slice => ink.any(stroke => slice.distance_to(stroke) <= 2.0))
}

test "trails of any width and direction are along at most half of a name, or its pin is warned" (
  seed: u32,
) {
  var rng = random.new(seed)
  trails = List.filled_by(1 + rng.below(3), _ => {
    ends = List.filled_by(2, _ => (270.0 + 60.0 * rng.float(), 270.0 + 60.0 * rng.float()))
    trail(ends, none, width: 12.0 * rng.float())
  })

  // The count can be off by a slice for each trail.
  label = Name { width: 6.0 + 34.0 * rng.float(), height: 6.0 + 10.0 * rng.float(), importance: 1 }
  window = [area(0.0, 0.0, 305.0, 600.0)]
  if fates_of(sheet_of([summit(label)] + trails, window))[0] is :placed(pose) {
    expect slices_along(trails, label, pose) <= 100 + trails.size
  }

  pin = Pose { center: point(300.0, 300.0), angle: 2.0 * pi * rng.float() }
  warnings = finished(sheet_of([summit(Name { ..label, pin })] + trails)).warnings
  slices = slices_along(trails, label, pin)
  if (slices - 100).abs() > trails.size {
    expect warnings.any(warning => warning.obstacle is :neighbor(_)) == (slices > 100)
  }
}
