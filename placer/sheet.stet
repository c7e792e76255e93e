// What the renderer hands to the library. All lengths are in one unit of its choice, such as
// pixels. x grows to the right, and y grows downward.

import ./geometry { Bounds, Point, Rect, Stroke }

// Numbers stop at 1e12, where an F64 gets too coarse to place a label with. That also keeps out NaN
// and infinity.

pub type Length = F64 where 0.0 < it <= 1e12
pub type Margin = F64 where 0.0 <= it <= 1e12

fn is_in_range(point: Point) -> Bool { point.x.abs() <= 1e12 and point.y.abs() <= 1e12 }

// Where a label goes. Draw the text centered on `center`, and turned about it by `angle`, in
// radians clockwise.
pub data Pose { center: Point, angle: F64 }

// A name, as the renderer measured it.
pub data Name {
  width: Length,
  height: Length,

  // Names with a higher number are kept first.
  importance: Int,

  // Where the mapmaker put it by hand, if she did.
  pin: Pose? = none,
}
  where if pin is some(pose) { is_in_range(pose.center) and pose.angle.abs() <= 1e12 },
    "a pin is out of range"

// Returns the rectangle that the name fills.
pub fn Name.rect_at(self, pose: Pose) -> Rect {
  claim identical(result.center, pose.center)
  claim identical(result.along, Point { x: pose.angle.cos(), y: pose.angle.sin() })
  claim result.half_width == @width / 2.0 and result.half_height == @height / 2.0

  Rect.new(pose.center, pose.angle, @width, @height)
}

// Returns that rectangle with the name's half of the room between it and another. It takes more at
// its ends, since two names in a line would read as one if only a word's space parted them.
pub fn Name.footprint_at(self, pose: Pose, spacing: Margin) -> Rect {
  // The rules keep footprints apart, which only helps if a footprint holds all of its text.
  spec text = @rect_at(pose)
  claim identical(result.center, text.center) and identical(result.along, text.along)
  claim result.half_width >= text.half_width and result.half_height >= text.half_height

  Rect.new(pose.center, pose.angle, @width + spacing + 0.7 * @height, @height + spacing)
}

// A summit, whose symbol fits in a circle of this radius.
pub data Peak { at: Point, radius: Margin }
  where is_in_range(at), "a peak's position is out of range"

// A trail's line, through these points, as wide as it's drawn. It's a loop if its last point is
// exactly its first.
pub data Trail { points: List<Point>, width: Margin }
  where points.all(is_in_range), "a trail's point is out of range"

pub type Shape = peak(Peak) | trail(Trail)

// Returns the shape's ink.
pub fn Shape.strokes(self) -> List<Stroke> {
  // The rules measure from these, so none of what's drawn may be missing.
  claim match self {
    :peak(peak) => result is [disc]
      and identical((disc.start, disc.end, disc.radius), (peak.at, peak.at, peak.radius))
    :trail(trail) => result.size == max(trail.points.size - 1, 0) and every at, stroke in result {
      identical((stroke.start, stroke.end), (trail.points[at], trail.points[at + 1]))
        and stroke.radius == trail.width / 2.0
    }
  }

  match self {
    :peak(peak) => [Stroke { start: peak.at, end: peak.at, radius: peak.radius }]
    :trail(trail) => List.filled_by(max(trail.points.size - 1, 0), at => {
      Stroke { start: trail.points[at], end: trail.points[at + 1], radius: trail.width / 2.0 }
    })
  }
}

// Something that's drawn on the map.
pub data Feature { shape: Shape, name: Name? }

// A polygon that no name may touch, such as a legend or a lake. Its last corner joins its first.
pub data Area { outline: List<Point> }
  where outline.all(is_in_range), "an area's corner is out of range"

fn is_frame(bounds: Bounds) -> Bool {
  -1e12 <= bounds.left < bounds.right <= 1e12 and -1e12 <= bounds.top < bounds.bottom <= 1e12
}

// Lets a peak's name that can't stand beside its summit go in open ground, with a line back to it.
pub data Leaders { longest: Length, least_importance: Int }

// One map, to be labeled.
pub data Sheet {
  // The part of the map that's shown. Features may run beyond it.
  frame: Bounds,
  features: List<Feature>,
  keep_clear: List<Area>,

  // How far a name stands from the edge of its own symbol or line.
  gap: Length = 2.0,

  // The least room between a name that the library places and any other.
  spacing: Margin = 2.0,

  // How long to anneal: each name that's being arranged is offered one move in each sweep.
  sweeps: Size = 300,

  // The same sheet always gives the same layout. Change this to see another.
  seed: Int = 0,

  // Without this, no name gets a leader.
  leaders: Leaders? = none,

  // With this, each peak's name that the library places has its top left corner on a whole pixel.
  // Pixels are square, and are counted from the frame's top left corner.
  pixel: Length? = none,
} where is_frame(frame), "the frame is empty or out of range"

// Returns the size of the pixels that a shape's name is lined up with. A trail's never is.
pub fn Sheet.pixel_for(self, shape: Shape) -> Length? {
  if shape is :peak(_) { @pixel } else { none }
}
