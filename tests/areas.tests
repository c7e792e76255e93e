// Names and the areas to keep clear.

import math { pi }
import random
import ../placer/geometry { Point }
import ../placer/samples {
  area, center_of, fates_of, peak, point, points, pose_of, sheet_of, summit,
}
import ../placer/sheet { Area, Feature, Name, Peak, Pose, Shape, Trail }

test "a name avoids an area to keep clear" {
  sheet = sheet_of([peak(200.0, 200.0)], [area(200.0, 0.0, 400.0, 400.0)])
  expect pose_of(fates_of(sheet)[0]).center.x < 170.0
}

test "a name stays off the part of an area that its outline goes around twice" {
  shore =
    points([(0, 0), (500, 0), (500, 500), (90, 500), (90, 90), (600, 90), (600, 600), (0, 600)])
  lake = Area { outline: shore }
  expect fates_of(sheet_of([summit()], [lake])) == [:left_out(:no_spot(:blocked([:clear_area(0)])))]
}

test "an area with no corners keeps nothing clear, and one with a single corner keeps that" {
  empty = fates_of(sheet_of([summit()], [Area { outline: [] }]))
  expect center_of(pose_of(empty[0])) == point(334.243, 290.757)

  dot = fates_of(sheet_of([summit()], [Area { outline: [point(334.0, 290.0)] }]))
  expect center_of(pose_of(dot[0])) == point(336.0, 300.0)
}

test "a name with no clear spot says what's in the way" {
  sheet = sheet_of([peak(10.0, 200.0)], [area(0.0, 0.0, 9.0, 9.0), area(20.0, 0.0, 400.0, 400.0)])
  expect fates_of(sheet) == [:left_out(:no_spot(:blocked([:clear_area(1), :edge])))]
}

// Returns areas that cover the sheet, but for a window that's a little larger than a name.
fn walls_around(label: Name, pose: Pose) -> List<Area> {
  along = point(pose.angle.cos(), pose.angle.sin())
  (end, edge) = (along * (label.width / 2.0 + 1.5), along.turned() * (label.height / 2.0 + 1.5))
  [end, -end, edge, -edge].map(out => {
    (foot, far) = (pose.center + out, out * 500.0)
    Area { outline: [foot + far.turned(), foot - far.turned(), foot + far] }
  })
}

// Moves a name out from the middle of the sheet, until it's the gap from a shape there.
fn pushed_off(shape: Shape, label: Name, toward: Point, angle: F64) -> Pose {
  var pose = Pose { center: point(300.0, 300.0), angle }
  loop {
    lacking = 2.0 - label.rect_at(pose).distance_to(shape.strokes()[0])
    if lacking < 1e-6 { return pose }
    pose.center += toward * lacking
  }
}

test "a name is placed wherever around its summit or along its trail there's room" (seed: u32) {
  var rng = random.new(seed)
  label = Name { width: 20.0 + 70.0 * rng.float(), height: 6.0 + 10.0 * rng.float(), importance: 1 }
  (middle, turn) = (point(300.0, 300.0), 2.0 * pi * rng.float())
  heading = point(turn.cos(), turn.sin())

  summit = Shape.peak(Peak { at: middle, radius: 8.0 * rng.float() })
  ends = [middle - heading * (50.0 + 50.0 * rng.float()), middle + heading * 100.0]
  path = Shape.trail(Trail { points: ends, width: 4.0 * rng.float() })
  for (shape, toward, angle) in [(summit, heading, 0.0), (path, heading.turned(), turn)] {
    walls = walls_around(label, pushed_off(shape, label, toward, angle))
    expect fates_of(sheet_of([Feature { shape, name: label }], walls)) is [:placed(_)]
  }
}
