import random
import ./samples {
  area, center_of, fates_of, name, peak, pinned, point, pose_of, sheet_of, summit, trail, whole,
}
import ./sheet { Area, Feature, Pose, Sheet }

fn half_of(label: Name) -> Point { point(label.width / 2.0, label.height / 2.0) }

fn goes_to(corner: Point, expected: [(Int, Int)], label: Name = name()) -> Bool {
  corners = centers_near(whole, 1.0, label, corner + half_of(label)).map(it => it - half_of(label))
  corners.map(it => (it.x.round_to(9), it.y.round_to(9)))
    == expected.map(((x, y)) => (F64(x), F64(y)))
}

test "the four pixels around a corner come in order of distance" {
  expect goes_to(point(7.4, 20.9), [(7, 21), (8, 21), (7, 20), (8, 20)])
  expect goes_to(point(7.1, 20.6), [(7, 21), (7, 20), (8, 21), (8, 20)])
}

test "a half goes right or down, and a whole stays, however the name's size rounds" {
  label = Name { ..name(), width: 60.0 + F64(each(0..10)) / 10.0, height: each(10.0, 12.1, 18.7) }
  expect goes_to(point(7.5, 9.5), [(8, 10), (7, 10), (8, 9), (7, 9)], label)
  expect goes_to(point(-0.5, 9.0), [(0, 9), (-1, 9)], label)
  expect goes_to(point(7.0, 9.0), [(7, 9)], label)
}

test "each corner is whole pixels from the frame's, and less than one from where it was" (
  seed: u32,
) {
  var rng = random.new(seed)
  frame = Bounds { ..whole, left: 100.0 * rng.float() - 50.0, top: 100.0 * rng.float() - 50.0 }
  label = Name { ..name(), width: 1.0 + 90.0 * rng.float(), height: 1.0 + 20.0 * rng.float() }
  (pixel, center) = (0.1 + 30.0 * rng.float(), point(rng.float(), rng.float()) * 600.0)
  centers = centers_near(frame, pixel, label, center)
  expect (centers[0] - center).length() < 0.7072 * pixel
  for moved in centers {
    count = (moved - half_of(label) - point(frame.left, frame.top)) / pixel
    expect (count - point(count.x.round(), count.y.round())).length() < 1e-9
    expect (moved.x - center.x).abs() < pixel and (moved.y - center.y).abs() < pixel
  }
}

test "a name on the first pixel is inside the frame" {
  edge = F64(each(0..20)) / 10.0
  frame = Bounds { ..whole, left: edge, top: edge }
  center = centers_near(frame, 1.0, name(), point(edge + 30.2, edge + 5.2))[0]
  expect frame.covers(Bounds.around(center, 30.0, 5.0))
}

test "a pixel that's lost in rounding moves nothing" {
  expect centers_near(whole, each(5e-324, 1e-20), name(), point(70.1, 9.3)) == [point(70.1, 9.3)]
}

fn screen(features: List<Feature>, keep_clear: List<Area> = [], pixel: Length = 1.0) -> Sheet {
  Sheet { ..sheet_of(features, keep_clear), pixel }
}

// Returns the center of the first feature's name, to three places.
fn center_on(sheet: Sheet) -> Point { center_of(pose_of(fates_of(sheet)[0])) }

test "a lone summit's name starts on the nearest whole pixel, if the sheet has pixels" {
  expect center_on(screen([summit()])) == point(334.0, 291.0)
  expect center_on(sheet_of([summit()])) == point(334.243, 290.757)
}

test "it's the corner that's lined up, whatever the name's size" {
  expect center_on(screen([summit(Name { ..name(), width: 61.0, height: 11.0 })]))
    == point(334.5, 290.5)
  expect center_on(screen([summit(Name { ..name(), width: 60.6, height: 12.1 })]))
    == point(334.3, 290.05)
}

test "a pixel may be fine, or so coarse that the name stands beyond the gap" {
  expect center_on(screen([summit()], pixel: 0.25)) == point(334.25, 290.75)
  expect center_on(screen([summit()], pixel: 5.0)) == point(335.0, 290.0)
  expect center_on(screen([summit()], pixel: 5e-324)) == point(334.243, 290.757)
  expect center_on(screen([summit()], pixel: 1e12)) == point(30.0, 5.0)
}

test "pixels are counted from the frame's corner" {
  frame = Bounds { ..whole, left: 0.4, top: 0.4 }
  expect center_on(Sheet { ..screen([summit()]), frame }) == point(334.4, 290.4)
}

test "a level trail's name and a pin aren't lined up" {
  features = [trail([(100.3, 200.3), (300.3, 200.3)])]
  expect fates_of(screen(features)) == fates_of(sheet_of(features))
  expect center_on(screen(features)).y == 192.3

  expect fates_of(screen([summit(pinned(334.3, 290.7))]))
    == [:pinned(Pose { center: point(334.3, 290.7), angle: 0.0 })]
}

test "a name takes the next pixel if the nearest is on its symbol, an area, the edge or a pin" {
  expect center_on(screen([summit()], pixel: 10.0)) == point(340.0, 295.0)
  expect center_on(screen([summit()], [area(310.0, 295.9, 400.0, 400.0)])) == point(334.0, 290.0)

  frame = Bounds { ..whole, right: 364.8 }
  expect center_on(Sheet { ..screen([peak(300.4, 300.0)]), frame }) == point(334.0, 291.0)
  expect center_on(screen([summit(), peak(500.0, 500.0, pinned(340.0, 302.9))]))
    == point(334.0, 290.0)
}

test "a name keeps the nearest pixel though the next has less clutter" {
  walls = [
    area(0.0, 0.0, 303.0, 600.0),
    area(0.0, 296.5, 600.0, 600.0),
    area(0.0, 0.0, 600.0, 284.5),
  ]
  features = [peak(300.0, 299.5), trail([(330, 280), (330, 285.5)], none, width: 0.0)]
  expect center_on(screen(features, walls)) == point(334.0, 290.0)
}

test "a name is left out if it only fits between the pixels" {
  walls = [area(0.0, 0.0, 600.0, 292.1), area(0.0, 302.9, 600.0, 600.0)]
  expect fates_of(screen([summit()], walls)) is [:left_out(:no_spot(:blocked(_)))]

  // This takes the closer look.
  expect center_on(screen([summit()], walls, 0.5)) == point(336.0, 297.5)
}

test "a coarse pixel never puts a name where it reads as a neighbor's" {
  // The only pixel with room is 16 from the summit's symbol, so the name needs 37 from the other's.
  frame = Bounds { left: 320.0, top: 295.0, right: 410.0, bottom: 400.0 }
  for (y, is_shown) in [(320.0, false), (346.0, false), (346.1, true)] {
    features = [peak(400.0, 300.0), peak(350.0, y, none)]
    match fates_of(Sheet { ..screen(features, pixel: 100.0), frame })[0] {
      :placed(pose) => expect is_shown and pose.center == point(350.0, 300.0)
      :left_out(:no_spot(:blocked(obstacles))) =>
        expect not is_shown and obstacles.has(:neighbor(1))
      else => panic("expected it to be placed or blocked")
    }
  }
}
