import random
import ./samples { name, point }

const whole = Bounds { left: 0.0, top: 0.0, right: 600.0, bottom: 600.0 }

fn half_of(label: Name) -> Point { point(label.width / 2.0, label.height / 2.0) }

fn goes_to(corner: Point, expected: [(Int, Int)], label: Name = name()) -> Bool {
  corners = centers_near(whole, 1.0, label, corner + half_of(label)).map(it => it - half_of(label))
  corners.map(it => (it.x.round_to(9), it.y.round_to(9)))
    == expected.map(((x, y)) => (F64(x), F64(y)))
}

test "the four pixels around a corner come in order of distance" {
  expect goes_to(point(7.4, 20.9), [(7, 21), (8, 21), (7, 20), (8, 20)])
  expect goes_to(point(7.1, 20.6), [(7, 21), (7, 20), (8, 21), (8, 20)])
}

test "a half goes right or down, and a whole stays, however the name's size rounds" {
  label = Name { ..name(), width: 60.0 + F64(each(0..10)) / 10.0, height: each(10.0, 12.1, 18.7) }
  expect goes_to(point(7.5, 9.5), [(8, 10), (7, 10), (8, 9), (7, 9)], label)
  expect goes_to(point(-0.5, 9.0), [(0, 9), (-1, 9)], label)
  expect goes_to(point(7.0, 9.0), [(7, 9)], label)
}

test "each corner is whole pixels from the frame's, and less than one from where it was" (
  seed: u32,
) {
  var rng = random.new(seed)
  frame = Bounds { ..whole, left: 100.0 * rng.float() - 50.0, top: 100.0 * rng.float() - 50.0 }
  label = Name { ..name(), width: 1.0 + 90.0 * rng.float(), height: 1.0 + 20.0 * rng.float() }
  (pixel, center) = (0.1 + 30.0 * rng.float(), point(rng.float(), rng.float()) * 600.0)
  centers = centers_near(frame, pixel, label, center)
  expect (centers[0] - center).length() < 0.7072 * pixel
  for moved in centers {
    count = (moved - half_of(label) - point(frame.left, frame.top)) / pixel
    expect (count - point(count.x.round(), count.y.round())).length() < 1e-9
    expect (moved.x - center.x).abs() < pixel and (moved.y - center.y).abs() < pixel
  }
}

test "a name on the first pixel is inside the frame" {
  edge = F64(each(0..20)) / 10.0
  frame = Bounds { ..whole, left: edge, top: edge }
  center = centers_near(frame, 1.0, name(), point(edge + 30.2, edge + 5.2))[0]
  expect frame.covers(Bounds.around(center, 30.0, 5.0))
}

test "a pixel that's lost in rounding moves nothing" {
  expect centers_near(whole, each(5e-324, 1e-20), name(), point(70.1, 9.3)) == [point(70.1, 9.3)]
}
