// Short ways to write a map, for the other tests.

import ./geometry { Bounds, Point, Rect }
import ./label { Label, Leader }
import ./sheet { Area, Feature, Name, Peak, Pose, Sheet, Trail }

pub fn point(x: F64, y: F64) -> Point { Point { x, y } }

pub fn name(importance: Int = 1) -> Name { Name { width: 60.0, height: 10.0, importance } }

// A name of the lowest importance, pinned at this place.
pub fn pinned(x: F64, y: F64, angle: F64 = 0.0) -> Name {
  Name { ..name(Int.min_value()), pin: Pose { center: point(x, y), angle } }
}

pub fn peak(x: F64, y: F64, label: Name? = name()) -> Feature {
  Feature { shape: :peak(Peak { at: point(x, y), radius: 4.0 }), name: label }
}

pub fn trail(corners: [(Int, Int)], label: Name? = name()) -> Feature {
  points = corners.map(((x, y)) => point(F64(x), F64(y)))
  Feature { shape: :trail(Trail { points, width: 2.0 }), name: label }
}

pub fn area(left: F64, top: F64, right: F64, bottom: F64) -> Area {
  Area { outline: [point(left, top), point(right, top), point(right, bottom), point(left, bottom)] }
}

// A sheet that's 600 by 600.
pub fn sheet_of(features: List<Feature>, keep_clear: List<Area> = []) -> Sheet {
  Sheet { frame: Bounds { left: 0.0, top: 0.0, right: 600.0, bottom: 600.0 }, features, keep_clear }
}

// A label that's 10 wide, on one line with all the others. Its leader, if it has one, runs straight
// down from it.
pub fn slot(x: Int, has_leader: Bool = false) -> Label {
  center = point(F64(x), 0.0)
  leader = if has_leader { Leader { start: point(F64(x), 9.0), end: center } } else { none }
  Label {
    footprint: Rect.new(center, 0.0, 10.0, 1.0),
    width: 10.0,
    height: 1.0,
    leader,
    spacing: 0.0,
  }
}
