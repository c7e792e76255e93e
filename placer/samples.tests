// Short ways to write a map, for the other tests.

import ./geometry { Point }
import ./sheet { Feature, Name, Peak, Pose, Sheet }

pub fn point(x: F64, y: F64) -> Point { Point { x, y } }

pub fn name(importance: Int = 1) -> Name { Name { width: 60.0, height: 10.0, importance } }

// A name of the lowest importance, pinned at this place.
pub fn pinned(x: F64, y: F64, angle: F64 = 0.0) -> Name {
  Name { ..name(Int.min_value()), pin: Pose { center: point(x, y), angle } }
}

pub fn peak(x: F64, y: F64, label: Name? = name()) -> Feature {
  Feature { shape: :peak(Peak { at: point(x, y), radius: 4.0 }), name: label }
}

pub fn sheet_of(features: List<Feature>) -> Sheet { Sheet { features } }
