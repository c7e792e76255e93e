// Points, and the turned rectangles that labels fill. x grows to the right, and y grows downward.

pub data Point { x: F64, y: F64 }
pub Point is vector

pub fn Point.dot(self, other: Point) -> F64 { @x * other.x + @y * other.y }
pub fn Point.length(self) -> F64 { @dot(self).sqrt() }

// Returns this direction after a quarter turn, which takes rightward to downward.
pub fn Point.turned(self) -> Point { Point { x: -@y, y: @x } }

// An upright rectangle, including its edges.
pub data Bounds { left: F64, top: F64, right: F64, bottom: F64 }

pub fn Bounds.around(center: Point, reach_x: F64, reach_y: F64) -> Bounds {
  Bounds {
    left: center.x - reach_x,
    top: center.y - reach_y,
    right: center.x + reach_x,
    bottom: center.y + reach_y,
  }
}

pub fn Bounds.meets(self, other: Bounds) -> Bool {
  @left <= other.right and other.left <= @right and @top <= other.bottom and other.top <= @bottom
}

pub fn Bounds.grown(self, margin: F64) -> Bounds {
  Bounds {
    left: @left - margin,
    top: @top - margin,
    right: @right + margin,
    bottom: @bottom + margin,
  }
}

// Returns these bounds with all that's straight to their right.
pub fn Bounds.rightward(self) -> Bounds { Bounds { ..self, right: F64.infinity() } }

pub fn Bounds.covers(self, other: Bounds) -> Bool {
  @left <= other.left and other.right <= @right and @top <= other.top and other.bottom <= @bottom
}

pub fn Bounds.holds(self, point: Point) -> Bool {
  @left <= point.x <= @right and @top <= point.y <= @bottom
}

// Returns where a segment enters and leaves the bounds, as fractions of the way from `start` to
// `end`, or none if it misses them.
pub fn Bounds.clip(self, start: Point, end: Point) -> (F64, F64)? {
  (x_in, x_out) = try clip_axis(start.x, end.x, @left, @right)
  (y_in, y_out) = try clip_axis(start.y, end.y, @top, @bottom)
  (enters, leaves) = (max(x_in, y_in), min(x_out, y_out))
  if enters <= leaves { (enters, leaves) } else { none }
}

fn clip_axis(start: F64, end: F64, low: F64, high: F64) -> (F64, F64)? {
  if max(start, end) < low or min(start, end) > high { return none }
  if start == end { return (0.0, 1.0) }
  (at_low, at_high) = ((low - start) / (end - start), (high - start) / (end - start))
  (max(min(at_low, at_high), 0.0), min(max(at_low, at_high), 1.0))
}

// Bounds that meet nothing, and add nothing to a union.
pub const nowhere = Bounds {
  left: F64.infinity(),
  top: F64.infinity(),
  right: -F64.infinity(),
  bottom: -F64.infinity(),
}

pub fn Bounds.union(self, other: Bounds) -> Bounds {
  claim every area: Bounds {
    if @meets(area) or other.meets(area) { result.meets(area) }
  }

  Bounds {
    left: lower(@left, other.left),
    top: lower(@top, other.top),
    right: higher(@right, other.right),
    bottom: higher(@bottom, other.bottom),
  }
}

// Unlike `min` and `max`, these skip a NaN, so that one bad item can't hide others from a search.
fn lower(a: F64, b: F64) -> F64 {
  if b < a or a.is_nan() { b } else { a }
}

fn higher(a: F64, b: F64) -> F64 {
  if b > a or a.is_nan() { b } else { a }
}

pub fn bounds_of(points: [Point]) -> Bounds {
  var all = nowhere
  for point in points { all = all.union(Bounds.around(point, 0.0, 0.0)) }
  all
}

// The ink within `radius` of a segment. It's a disc if the segment has no length.
pub data Stroke { start: Point, end: Point, radius: F64 }

pub fn Stroke.bounds(self) -> Bounds {
  Bounds.around(@start, @radius, @radius).union(Bounds.around(@end, @radius, @radius))
}

fn distance_to_segment(point: Point, start: Point, end: Point) -> F64 {
  step = end - start
  length_squared = step.dot(step)
  if length_squared == 0.0 { return (point - start).length() }
  nearest = start + step * ((point - start).dot(step) / length_squared).clamp(0.0, 1.0)
  (point - nearest).length()
}

// A rectangle at any angle. `along` is the direction of its width, and is one unit long.
pub type Rect {
  pub readonly center: Point,
  pub readonly along: Point,
  pub readonly half_width: F64,
  pub readonly half_height: F64,
  pub readonly bounds: Bounds,
}

pub fn Rect.new(center: Point, angle: F64, width: F64, height: F64) -> Rect {
  Rect.laid_along(center, Point { x: angle.cos(), y: angle.sin() }, width, height)
}

// Returns a segment as a rectangle of no height.
pub fn Rect.between(start: Point, end: Point) -> Rect {
  length = (end - start).length()
  along = if length == 0.0 { Point { x: 1.0, y: 0.0 } } else { (end - start) / length }
  Rect.laid_along((start + end) * 0.5, along, length, 0.0)
}

// Returns a rectangle with the same center and angle.
pub fn Rect.resized(self, width: F64, height: F64) -> Rect {
  Rect.laid_along(@center, @along, width, height)
}

fn Rect.laid_along(center: Point, along: Point, width: F64, height: F64) -> Rect {
  (half_width, half_height) = (width / 2.0, height / 2.0)
  reach_x = half_width * along.x.abs() + half_height * along.y.abs()
  reach_y = half_width * along.y.abs() + half_height * along.x.abs()
  Rect { center, along, half_width, half_height, bounds: Bounds.around(center, reach_x, reach_y) }
}

// Whether the two share any area. Rectangles that only touch don't.
pub fn Rect.overlaps(self, other: Rect) -> Bool {
  @bounds.meets(other.bounds) and not @has_side_facing(other) and not other.has_side_facing(self)
}

// Whether all of `other` lies beyond one of this rectangle's sides. Of two rectangles that don't
// overlap, at least one has such a side.
fn Rect.has_side_facing(self, other: Rect) -> Bool {
  offset = other.center - @center
  across = @along.turned()
  offset.dot(@along).abs() >= @half_width + other.reach_toward(@along)
    or offset.dot(across).abs() >= @half_height + other.reach_toward(across)
}

// Returns how far the rectangle extends from its center in a direction that's one unit long.
fn Rect.reach_toward(self, direction: Point) -> F64 {
  @half_width * @along.dot(direction).abs() + @half_height * @along.turned().dot(direction).abs()
}

// Returns a point as the rectangle sees it: x is along its width, from its center.
fn Rect.local(self, point: Point) -> Point {
  offset = point - @center
  Point { x: offset.dot(@along), y: offset.dot(@along.turned()) }
}

fn Rect.local_bounds(self) -> Bounds {
  Bounds.around(Point { x: 0.0, y: 0.0 }, @half_width, @half_height)
}

// Returns the distance to the edge of a stroke, which is 0 if they touch.
pub fn Rect.distance_to(self, stroke: Stroke) -> F64 {
  (start, end) = (@local(stroke.start), @local(stroke.end))
  if @local_bounds().clip(start, end) is not none { return 0.0 }

  // The nearest two points include an end of the segment or a corner of the rectangle.
  var nearest = min(@distance_to_local(start), @distance_to_local(end))
  for x in [-@half_width, @half_width] {
    for y in [-@half_height, @half_height] {
      nearest = min(nearest, distance_to_segment(Point { x, y }, start, end))
    }
  }

  max(nearest - stroke.radius, 0.0)
}

fn Rect.distance_to_local(self, point: Point) -> F64 {
  Point {
    x: max(point.x.abs() - @half_width, 0.0),
    y: max(point.y.abs() - @half_height, 0.0),
  }.length()
}

// Whether the rectangle comes within `distance` of a stroke.
pub fn Rect.is_near(self, stroke: Stroke, distance: F64) -> Bool {
  stroke.bounds().meets(@bounds.grown(distance)) and @distance_to(stroke) <= distance
}

// What's within one distance is within any longer one, however the bounds round.
pub proof fn is_near_at_longer(rect: Rect, stroke: Stroke, distance: F64, longer: F64) {
  require distance <= longer, longer.is_finite()

  claim if rect.is_near(stroke, distance) { rect.is_near(stroke, longer) }

  spec ink = stroke.bounds()
  reaches_farther(rect.bounds.left, ink.right, distance, longer)
  reaches_farther(rect.bounds.right, ink.left, distance, longer)
  reaches_farther(rect.bounds.top, ink.bottom, distance, longer)
  reaches_farther(rect.bounds.bottom, ink.top, distance, longer)
}

proof fn reaches_farther(side: F64, target: F64, distance: F64, longer: F64) {
  require distance <= longer, longer.is_finite()

  claim if side - distance <= target { side - longer <= target }
  claim if target <= side + distance { target <= side + longer }
}

// Returns the share of the rectangle's width, from 0 to 1, that has one of these strokes on it or
// within `margin` of it, on any side.
pub fn Rect.share_near(self, strokes: [Stroke], margin: F64) -> F64 {
  claim if strokes.is_empty() { not (result > 0.0) }

  var spans = strokes.filter_map(stroke => @span_near(stroke, margin))
  spans.sort_by(span => span.0)
  var covered = 0.0, reached = -@half_width
  for (left, right) in spans {
    covered += max(right - max(left, reached), 0.0)
    reached = max(reached, right)
  }

  covered / (2.0 * @half_width)
}

// Returns where that part starts and ends, for one stroke. What's near a stroke is bounded by a
// circle around each of its ends, and a line along each of its sides.
fn Rect.span_near(self, stroke: Stroke, margin: F64) -> (F64, F64)? {
  (start, end, reach) = (@local(stroke.start), @local(stroke.end), stroke.radius + margin)
  var left = F64.infinity(), right = -F64.infinity()
  for center in [start, end] {
    beyond = max(center.y.abs() - @half_height, 0.0)
    if beyond > reach { continue }
    half = (reach * reach - beyond * beyond).sqrt()
    (left, right) = (min(left, center.x - half), max(right, center.x + half))
  }

  aside = Rect.between(start, end).along.turned() * reach
  for (from, to) in [(start + aside, end + aside), (start - aside, end - aside)] {
    (enters, leaves) = clip_axis(from.y, to.y, -@half_height, @half_height) else continue
    (a, b) = (from.x + (to.x - from.x) * enters, from.x + (to.x - from.x) * leaves)
    (left, right) = (min(left, min(a, b)), max(right, max(a, b)))
  }

  (left, right) = (max(left, -@half_width), min(right, @half_width))
  if left < right { (left, right) } else { none }
}

// Returns the sides of a polygon, whose last corner joins its first.
pub fn sides_of(corners: [Point]) -> List<Stroke> {
  List.filled_by(corners.size, at => {
    Stroke { start: corners[at], end: corners[(at + 1) % corners.size], radius: 0.0 }
  })
}

// Whether the rectangle shares a point with a polygon. All that the outline goes around is inside,
// even where it does so twice. An `Outline` gives the same answer faster.
pub fn Rect.touches_polygon(self, corners: [Point]) -> Bool {
  claim if result { bounds_of(corners).meets(@bounds) }

  strip = @bounds.rightward()
  bounds_of(corners).meets(@bounds)
    and @touches_polygon_with(sides_of(corners).filter(side => side.bounds().meets(strip)))
}

// The same, given those of the polygon's sides that are on the rectangle or to its right.
pub fn Rect.touches_polygon_with(self, sides: [Stroke]) -> Bool {
  sides.any(side => @local_bounds().clip(@local(side.start), @local(side.end)) is not none)
    or sides.sum(side => crossing_of_positive_x(side.start - @center, side.end - @center)) != 0
}

// Returns 1 if a segment crosses the positive x axis downward, -1 if upward, and otherwise 0.
fn crossing_of_positive_x(a: Point, b: Point) -> Int {
  crosses = (a.y > 0.0) != (b.y > 0.0) and a.x + (b.x - a.x) * (a.y / (a.y - b.y)) > 0.0
  if not crosses { 0 } else if b.y > 0.0 { 1 } else { -1 }
}
