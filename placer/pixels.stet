// Lines a level name up with the pixels of a screen.

import ./geometry { Bounds, Point }
import ./sheet { Length, Name }

// A pixel's diagonal, in pixels.
pub const diagonal = 1.4142135623730951

// Rounding mustn't decide which way a name goes, so this share of a pixel counts as nothing.
const hair = 1e-6

// An F64 can't count more pixels than this one by one.
const max_count = 9_007_199_254_740_992.0

// Returns the centers that put a name's top left corner on a whole pixel, less than a pixel each
// way from where it is. The nearest comes first, and a half goes right or down.
pub fn centers_near(frame: Bounds, pixel: Length, name: Name, center: Point) -> List<Point> {
  across = stops(frame.left, pixel, name.width, center.x)
  down = stops(frame.top, pixel, name.height, center.y)
  var centers = down.flat_map(y => across.map(x => Point { x: x.middle, y: y.middle }))
  if centers.size == 4 and down[1].moved < across[1].moved - hair { centers.swap(1, 2) }
  centers
}

// Where a name's middle may go along one axis, and by what share of a pixel that moves it.
data Stop { middle: F64, moved: F64 }

// Returns one or two, with the nearer first.
fn stops(edge: F64, pixel: F64, size: F64, middle: F64) -> List<Stop> {
  count = (middle - size / 2.0 - edge) / pixel
  if count.abs() >= max_count { return [Stop { middle, moved: 0.0 }] }

  before = count.floor()
  wholes = if count - before < 0.5 - hair { [before, before + 1.0] } else { [before + 1.0, before] }
  wholes.filter_map(whole => {
    moved = (whole - count).abs()
    if moved < 1.0 - hair {
      Stop { middle: middle_from(edge + whole * pixel, size), moved }
    } else {
      none
    }
  })
}

// This never rounds the start backward, which would put a name on the first pixel over the edge.
fn middle_from(start: F64, size: F64) -> F64 {
  middle = start + size / 2.0
  if middle - size / 2.0 < start { middle.nextafter(F64.infinity()) } else { middle }
}
