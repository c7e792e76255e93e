import math { pi }
import random
import ./samples { point }

fn level(x: F64, y: F64) -> Rect { Rect.new(point(x, y), 0.0, 40.0, 10.0) }

test "level rectangles overlap until they only touch" {
  expect level(0.0, 0.0).overlaps(level(0.0, 0.0))
  expect level(0.0, 0.0).overlaps(level(39.9, 9.9))
  expect not level(0.0, 0.0).overlaps(level(40.0, 0.0))
  expect not level(0.0, 0.0).overlaps(level(0.0, -10.0))
}

test "rectangles that cross overlap, though neither holds a corner of the other" {
  expect level(0.0, 0.0).overlaps(Rect.new(point(0.0, 0.0), pi / 2.0, 40.0, 10.0))
}

test "slanted rectangles can lie side by side inside each other's bounds" {
  first = Rect.new(point(0.0, 0.0), pi / 4.0, 100.0, 10.0)
  second = Rect.new(point(8.0, -8.0), pi / 4.0, 100.0, 10.0)
  expect first.bounds.meets(second.bounds) and not first.overlaps(second)
}

// A rectangle as plain trigonometry gives it, to compare with Rect.
data Plain { center: Point, angle: F64, width: F64, height: F64 }

fn any_point(edit rng: random.Rng) -> Point { point(rng.float() * 60.0, rng.float() * 60.0) }

fn any_plain(edit rng: random.Rng) -> Plain {
  center = any_point(edit rng)
  (width, height) = (1.0 + rng.float() * 60.0, 1.0 + rng.float() * 20.0)
  Plain { center, angle: rng.float() * 14.0 - 7.0, width, height }
}

fn Plain.rect(self) -> Rect { Rect.new(@center, @angle, @width, @height) }

fn Plain.sides(self) -> List<(Point, Point)> {
  corners = [(-0.5, -0.5), (0.5, -0.5), (0.5, 0.5), (-0.5, 0.5)].map(((right, down)) => {
    (x, y) = (right * @width, down * @height)
    @center + point(x * @angle.cos() - y * @angle.sin(), x * @angle.sin() + y * @angle.cos())
  })

  List.filled_by(4, i => (corners[i], corners[(i + 1) % 4]))
}

fn is_clockwise(a: Point, b: Point, c: Point) -> Bool {
  (b.x - a.x) * (c.y - a.y) > (b.y - a.y) * (c.x - a.x)
}

fn Plain.holds(self, p: Point) -> Bool { @sides().all(((a, b)) => is_clockwise(a, b, p)) }

fn Plain.has_side_crossing(self, c: Point, d: Point) -> Bool {
  @sides().any(((a, b)) => {
    is_clockwise(a, b, c) != is_clockwise(a, b, d)
      and is_clockwise(c, d, a) != is_clockwise(c, d, b)
  })
}

test "rectangles overlap just when their sides cross or one is inside the other" (seed: u32) {
  var rng = random.new(seed)
  for _ in 0..30 {
    (a, b) = (any_plain(edit rng), any_plain(edit rng))
    sides_cross = b.sides().any(((from, to)) => a.has_side_crossing(from, to))
    expect a.rect().overlaps(b.rect()) == (sides_cross or a.holds(b.center) or b.holds(a.center))
  }
}

test "a rectangle touches a triangle just when sides cross or one is inside the other" (seed: u32) {
  var rng = random.new(seed)
  for _ in 0..30 {
    plain = any_plain(edit rng)
    corners = List.filled_by(3, _ => any_point(edit rng) * 3.0 - 60.0)
    sides = List.filled_by(3, i => (corners[i], corners[(i + 1) % 3]))
    sides_cross = sides.any(((a, b)) => plain.has_side_crossing(a, b))
    is_inside = sides.count(((a, b)) => is_clockwise(a, b, plain.center)) is 0 | 3
    expected = sides_cross or is_inside or plain.holds(corners[0])
    expect plain.rect().touches_polygon(corners) == expected
  }
}

// Whether someone at a point has to turn right around to watch a walker follow these sides.
fn go_around(sides: [(Point, Point)], watcher: Point) -> Bool {
  turns = sides.map(((a, b)) => {
    (from, to) = (a - watcher, b - watcher)
    (from.x * to.y - from.y * to.x).atan2(from.dot(to))
  })

  math.sum(turns).abs() > pi
}

test "a rectangle touches any polygon that crosses it, lies in it or goes around it" (seed: u32) {
  var rng = random.new(seed)
  for _ in 0..30 {
    plain = any_plain(edit rng)
    corners = List.filled_by(1 + rng.below(40), _ => any_point(edit rng) * 30.0 - 870.0)
    sides = List.filled_by(corners.size, i => (corners[i], corners[(i + 1) % corners.size]))
    sides_cross = sides.any(((a, b)) => plain.has_side_crossing(a, b))
    expected = sides_cross or plain.holds(corners[0]) or go_around(sides, plain.center)
    expect plain.rect().touches_polygon(corners) == expected
  }
}

test "a rectangle can lie in a polygon's bay without touching it" {
  shore = [(-50, -50), (50, -50), (50, 50), (30, 50), (30, -20), (-30, -20), (-30, 50), (-50, 50)]
  lake = shore.map(((x, y)) => point(F64(x), F64(y)))
  expect not level(0.0, 0.0).touches_polygon(lake)
  expect level(0.0, -35.0).touches_polygon(lake)
  expect not level(0.0, 0.0).touches_polygon([])
}

test "an island is a hole in a lake if its shore runs the other way around" {
  lake = [(-90, -90), (90, -90), (90, 90), (-90, 90), (-90, -90)]
  island = [(-40, -40), (-40, 40), (40, 40), (40, -40), (-40, -40)]
  shores = [lake, island].flat_map(shore => shore.map(((x, y)) => point(F64(x), F64(y))))
  expect not level(0.0, 0.0).touches_polygon(shores) and level(0.0, 60.0).touches_polygon(shores)
}

// Returns 101 points, spread evenly from one end of a segment to the other.
fn points_along(start: Point, end: Point) -> List<Point> {
  List.filled_by(101, i => start + (end - start) * (F64(i) / 100.0))
}

test "the distance to a stroke is that of the nearest two points" (seed: u32) {
  var rng = random.new(seed)
  plain = any_plain(edit rng)
  stroke = Stroke {
    start: any_point(edit rng),
    end: any_point(edit rng),
    radius: rng.float() * 5.0,
  }

  var nearest = if plain.holds(stroke.start) { 0.0 } else { F64.infinity() }
  outline = plain.sides().flat_map(((a, b)) => points_along(a, b))
  for point in points_along(stroke.start, stroke.end) {
    for other in outline { nearest = min(nearest, (point - other).length()) }
  }

  // The points are under 0.85 apart, so the nearest two are at most that much too far.
  sampled = max(nearest - stroke.radius, 0.0)
  expect sampled - 0.85 <= plain.rect().distance_to(stroke) <= sampled + 1e-9
}

test "a disc is measured from its edge, to a side or a corner" {
  disc = Stroke { start: point(0.0, 0.0), end: point(0.0, 0.0), radius: 2.0 }
  expect level(0.0, 15.0).distance_to(disc) == 8.0 and level(23.0, 9.0).distance_to(disc) == 3.0
  expect level(23.0, 9.0).is_near(disc, 3.0) and not level(23.0, 9.0).is_near(disc, 2.9)
}

fn line(x0: F64, y0: F64, x1: F64, y1: F64) -> Stroke {
  Stroke { start: point(x0, y0), end: point(x1, y1), radius: 0.0 }
}

test "a line is near as much of a rectangle as it runs beside or across, and the margin too" {
  rect = level(0.0, 0.0)
  expect rect.share_near([line(-99.0, 6.0, 99.0, 6.0)], 2.0) > 0.999
  expect rect.share_near([line(-99.0, 8.0, 99.0, 8.0)], 2.0) == 0.0
  expect rect.share_near([line(0.0, -99.0, 0.0, 99.0)], 2.0) == 0.1
  expect rect.share_near([Stroke { ..line(0.0, -99.0, 0.0, 99.0), radius: 4.0 }], 2.0) == 0.3
  expect rect.share_near([line(21.0, -99.0, 21.0, 99.0)], 2.0) == 0.025

  // What two lines are both near only counts once.
  expect rect.share_near([line(5.0, 5.0, -5.0, 5.0), line(0.0, -5.0, 11.0, -5.0)], 2.0) == 0.5
}

test "a segment meets what crosses it, and is measured from what doesn't" {
  upright = Rect.between(point(0.0, -10.0), point(0.0, 10.0))
  expect upright.distance_to(line(-5.0, 3.0, 5.0, 4.0)) == 0.0
  expect upright.distance_to(line(0.0, 10.0, 0.0, 20.0)) == 0.0
  expect upright.distance_to(line(2.0, -99.0, 2.0, 99.0)) == 2.0
  expect upright.distance_to(line(3.0, 14.0, 9.0, 14.0)) == 5.0

  // This one runs through two of the square's corners.
  square = [point(5.0, 5.0), point(17.0, 5.0), point(17.0, 17.0), point(5.0, 17.0)]
  expect Rect.between(point(0.0, 0.0), point(90.0, 90.0)).touches_polygon(square)
  expect Rect.between(point(5.0, 0.0), point(5.0, 90.0)).touches_polygon(square)
  expect not upright.touches_polygon(square)
}

test "a line that crosses a segment is near only a little of it" {
  segment = Rect.between(point(0.0, 0.0), point(32.0, 0.0))
  expect segment.share_near([line(16.0, -99.0, 16.0, 99.0)], 2.0) == 0.125
  expect segment.share_near([line(-99.0, 2.0, 99.0, 2.0)], 2.0) == 1.0
  expect segment.share_near([line(-99.0, 2.1, 99.0, 2.1)], 2.0) == 0.0
  expect segment.share_near([line(-99.0, 0.0, 14.0, 0.0), line(8.0, 0.0, 8.0, 0.0)], 2.0) == 0.5
}

test "the share of a segment that's near some strokes is that of the points along it" (seed: u32) {
  var rng = random.new(seed)
  (start, end, margin) = (any_point(edit rng), any_point(edit rng), rng.float() * 5.0)
  strokes = List.filled_by(rng.below(4), _ => {
    Stroke { start: any_point(edit rng), end: any_point(edit rng), radius: rng.float() * 5.0 }
  })

  near = points_along(start, end).count(point => {
    strokes.any(it => distance_to_segment(point, it.start, it.end) <= it.radius + margin)
  })

  // Each stroke is near one part of the segment, which the points measure to within a step.
  share = Rect.between(start, end).share_near(strokes, margin)
  expect (share - F64(near) / 100.0).abs() <= 0.0101 * F64(strokes.size)
}
