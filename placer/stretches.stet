// Finds the stretches of a trail that are gentle enough to set a straight name beside.

import ./geometry { Bounds, Point }

// A straight band that holds a stretch of trail. It runs from left to right, so that a name along
// it is upright.
pub data Stretch {
  // The middle of the line between the stretch's ends, and that line's direction.
  middle: Point,
  along: Point,

  // How far the trail strays to each side of that line.
  above: F64,
  below: F64,
}

pub fn Stretch.sway(self) -> F64 { @above + @below }

// Whether no segment of a line touches the frame.
pub spec fn misses(frame: Bounds, points: [Point]) -> Bool {
  every at in 1..points.size { frame.clip(points[at - 1], points[at]) is none }
}

// An unbroken part of a line. A ring is a whole loop, and carries on from its end to its start.
pub data Run { points: List<Point>, is_ring: Bool = false }

pub fn Run.length(self) -> F64 {
  var length = 0.0
  for at in 1..@points.size { length += (@points[at] - @points[at - 1]).length() }
  length
}

// Returns the runs of a line that lie in the frame. There's a new one each time it comes back in.
pub fn runs_in(frame: Bounds, points: [Point]) -> List<Run> {
  claim result.is_empty() == misses(frame, points)

  if points.size < 2 { return [] }
  legs = points.size - 1
  is_loop = points[0] == points[legs]
  first = if is_loop { start_of_loop(frame, points[..legs]) } else { 0 }
  is_ring = is_loop and frame.holds(points[first])

  var runs = List<Run>(), is_inside = false
  for count in 0..legs {
    invariant runs.is_empty() == every done in 1..points.size {
      if first < done <= first + count or done <= first + count - legs {
        frame.clip(points[done - 1], points[done]) is none
      }
    }

    at = if count < legs - first { first + count } else { first + count - legs }
    (start, end) = (points[at], points[at + 1])
    (enters, leaves) = frame.clip(start, end) else {
      is_inside = false
      continue
    }

    if not is_inside {
      runs.push(Run { points: [start + (end - start) * enters], is_ring })
    }

    runs[runs.size - 1].points.push(start + (end - start) * leaves)
    is_inside = leaves == 1.0
  }

  runs
}

// A loop is walked from a corner outside the frame if it has one, so that no run is cut in two.
// Taking the leftmost makes the steps fall in the same places wherever the trailhead is.
fn start_of_loop(frame: Bounds, corners: [Point]) -> Size {
  require not corners.is_empty()

  claim result < corners.size

  corners.find_min_by(it => (frame.holds(it), it.x, it.y)) else panic("there's a corner")
}

// Returns the stretches whose ends are `span` apart and that sway by at most `max_sway`, in order.
// One is tried at each `step` along the run. With `from_corners`, the steps start afresh on each
// leg that's as long as a step or the span.
pub fn gentle(
  run: Run,
  span: F64,
  max_sway: F64,
  step: F64,
  from_corners: Bool = false,
) -> List<Stretch> {
  require step > 0.0

  // A stretch starts on a ring's first lap, and may end on its second.
  path = if run.is_ring { run.points + run.points } else { run.points }
  var found = List<Stretch>(), offset = 0.0
  for at in 1..run.points.size {
    segment = path[at] - path[at - 1]
    length = segment.length()
    if from_corners and length >= min(step, span) { offset = 0.0 }
    while offset < length {
      start = path[at - 1] + segment * (offset / length)
      if stretch_from(start, path[at..], span) is some(stretch) and stretch.sway() <= max_sway {
        found.push(stretch)
      }

      offset += step
    }

    offset -= length
  }

  found
}

// Follows the trail until it's `span` from the start, as the crow flies, so that the jitter in a
// recorded track doesn't count as length. Returns none if it ends first, or doubles back past the
// start.
fn stretch_from(start: Point, ahead: [Point], span: F64) -> Stretch? {
  beyond = try ahead.find_where(point => (point - start).length() >= span)
  last_within = if beyond == 0 { start } else { ahead[beyond - 1] }
  chord = leaves_circle(last_within - start, ahead[beyond] - start, span)
  forward = chord / chord.length()

  // A name on a trail that runs straight up the sheet reads upward.
  along = if forward.x < 0.0 or (forward.x == 0.0 and forward.y > 0.0) { -forward } else { forward }
  var above = 0.0, below = 0.0
  for point in ahead[..beyond] {
    if (point - start).dot(forward) < 0.0 { return none }
    down = (point - start).dot(along.turned())
    (above, below) = (max(above, -down), max(below, down))
  }

  Stretch { middle: start + chord / 2.0, along, above, below }
}

// Returns where the segment from `inside` to `outside` crosses a circle around the origin.
fn leaves_circle(inside: Point, outside: Point, radius: F64) -> Point {
  direction = (outside - inside) / (outside - inside).length()
  (ahead, aside) = (inside.dot(direction), inside.dot(direction.turned()))
  half_chord = max(radius * radius - aside * aside, 0.0).sqrt()  // It can round to just under 0.
  inside + direction * (half_chord - ahead)
}
