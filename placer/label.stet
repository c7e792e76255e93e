// The room that a name takes on the map, with its leader if it has one.

import ./geometry { Bounds, Point, Rect, Stroke }
import ./sheet { Margin, Name, Pose }

// A line of no width, from the edge of a summit's symbol to the nearest point of its name's box.
pub data Leader { start: Point, end: Point }

pub fn Leader.line(self) -> Stroke { Stroke { start: @start, end: @end, radius: 0.0 } }
pub fn Leader.rect(self) -> Rect { Rect.between(@start, @end) }
pub fn Leader.length(self) -> F64 { (@end - @start).length() }

// Returns the line from a summit's center to the leader's end.
pub fn Leader.carried_to(self, summit: Point) -> Rect { Rect.between(summit, @end) }

fn Leader.reach(self, spacing: F64) -> Bounds { @line().bounds().grown(spacing) }

// Whether the leader touches a rectangle, or is nearer to it than `spacing`.
pub fn Leader.crowds(self, rect: Rect, spacing: F64) -> Bool {
  if not @reach(spacing).meets(rect.bounds) { return false }
  distance = rect.distance_to(@line())
  distance == 0.0 or distance < spacing
}

// A large map has millions of these, so the text's rectangle is only made when it's needed.
pub data Label { footprint: Rect, width: F64, height: F64, leader: Leader?, spacing: F64 }

pub fn Label.new(name: Name, pose: Pose, leader: Leader?, spacing: Margin) -> Label {
  claim identical(result.footprint, name.footprint_at(pose, spacing))
  claim identical(result.text(), name.rect_at(pose))
  claim identical((result.leader, result.spacing), (leader, spacing))

  footprint = name.footprint_at(pose, spacing)
  Label { footprint, width: name.width, height: name.height, leader, spacing }
}

pub fn Label.text(self) -> Rect { @footprint.resized(@width, @height) }

// Whether the two can't both be on the map.
pub fn Label.meets(self, other: Label) -> Bool {
  // The rules rely on this to keep names apart, and to say which are in each other's way.
  claim if @footprint.overlaps(other.footprint) { result }
  claim if @leader is none and other.leader is none {
    result == @footprint.overlaps(other.footprint)
  }

  claim if result { @bounds().meets(other.bounds()) }

  @footprint.overlaps(other.footprint) or @leads_into(other) or other.leads_into(self)
}

fn Label.leads_into(self, other: Label) -> Bool {
  leader = @leader else return false
  leader.crowds(other.text(), @spacing)
    or (other.leader is some(second) and leader.crowds(second.rect(), @spacing))
}

pub fn Label.bounds(self) -> Bounds {
  own = @footprint.bounds.union(@text().bounds)
  leader = @leader else return own
  own.union(leader.rect().bounds).union(leader.reach(@spacing))
}
