// Lines a level name up with the pixels of a screen.

import ./geometry { Bounds, Point }
import ./sheet { Length, Name }

// A pixel's diagonal, in pixels.
pub const diagonal = 1.4142135623730951

// Rounding mustn't decide which way a name goes, so this share of a pixel counts as nothing.
const hair = 1e-6

// An F64 can't count more pixels than this one by one.
const max_count = 9_007_199_254_740_992.0

// Whether a level name's top left corner is a whole number of pixels from the frame's.
pub spec fn is_on_a_pixel(frame: Bounds, pixel: F64, name: Name, center: Point) -> Bool {
  starts_whole(frame.left, pixel, name.width, center.x)
    and starts_whole(frame.top, pixel, name.height, center.y)
}

// That's as nearly as rounding allows: the middle may be the next F64 up, and may be anywhere once
// there are too many pixels to count.
spec fn starts_whole(edge: F64, pixel: F64, size: F64, middle: F64) -> Bool {
  not (((middle - size / 2.0 - edge) / pixel).abs() < 9_007_199_254_740_992.0) or any count: F64 {
    count.floor() == count and is_middle(edge + count * pixel, size, middle)
  }
}

spec fn is_middle(start: F64, size: F64, middle: F64) -> Bool {
  exact = start + size / 2.0
  identical(middle, exact) or identical(middle, exact.nextafter(F64.infinity()))
}

// Returns the centers that put a name's top left corner on a whole pixel, less than a pixel each
// way from where it is. The nearest comes first, and a half goes right or down.
pub fn centers_near(frame: Bounds, pixel: Length, name: Name, center: Point) -> List<Point> {
  claim result.size <= 4
  claim every moved in result { is_on_a_pixel(frame, pixel, name, moved) }

  (x, next_x) = stops(frame.left, pixel, name.width, center.x)
  (y, next_y) = stops(frame.top, pixel, name.height, center.y)
  match (next_x, next_y) {
    (none, none) => [Point { x, y }]
    (some(across), none) => [Point { x, y }, Point { x: across.middle, y }]
    (none, some(down)) => [Point { x, y }, Point { x, y: down.middle }]
    (some(across), some(down)) => {
      var second = Point { x: across.middle, y }, third = Point { x, y: down.middle }
      if down.moved < across.moved - hair { swap(edit second, edit third) }
      [Point { x, y }, second, third, Point { x: across.middle, y: down.middle }]
    }
  }
}

// Where a name's middle may go along one axis, and by what share of a pixel that moves it.
data Stop { middle: F64, moved: F64 }

// Returns the nearest middle, and the stop on the other side unless that's a whole pixel away.
fn stops(edge: F64, pixel: F64, size: F64, middle: F64) -> (F64, Stop?) {
  claim starts_whole(edge, pixel, size, result.0)
  claim if result.1 is some(next) { starts_whole(edge, pixel, size, next.middle) }

  count = (middle - size / 2.0 - edge) / pixel
  if not (count.abs() < max_count) { return (middle, none) }

  (before, after) = (count.floor(), count.ceil())
  (near, far) = if count - before < 0.5 - hair { (before, after) } else { (after, before) }
  next = Stop { middle: middle_from(edge + far * pixel, size), moved: (far - count).abs() }
  (middle_from(edge + near * pixel, size), if (near - count).abs() > hair { next } else { none })
}

// This never rounds the start backward, which would put a name on the first pixel over the edge.
fn middle_from(start: F64, size: F64) -> F64 {
  middle = start + size / 2.0
  if middle - size / 2.0 < start { middle.nextafter(F64.infinity()) } else { middle }
}
