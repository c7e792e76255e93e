// Short ways to write a map and to read its layout, for the other tests.

import ../hikelabels { place_labels }
import ./contest { Bid, Entrant, Rank }
import ./geometry { Bounds, Point, Rect }
import ./label { Label, Leader }
import ./layout { Fate, Layout }
import ./scene { Obstacle }
import ./sheet { Area, Feature, Margin, Name, Peak, Pose, Sheet, Trail }

pub fn point(x: F64, y: F64) -> Point { Point { x, y } }

pub fn points(corners: [(F64, F64)]) -> List<Point> { corners.map(((x, y)) => point(x, y)) }

pub fn name(importance: Int = 1) -> Name { Name { width: 60.0, height: 10.0, importance } }

// A name of the lowest importance, pinned at this place.
pub fn pinned(x: F64, y: F64, angle: F64 = 0.0) -> Name {
  Name { ..name(Int.min_value()), pin: Pose { center: point(x, y), angle } }
}

pub fn peak(x: F64, y: F64, label: Name? = name()) -> Feature {
  Feature { shape: :peak(Peak { at: point(x, y), radius: 4.0 }), name: label }
}

// A peak in the middle of the sheet.
pub fn summit(label: Name = name()) -> Feature { peak(300.0, 300.0, label) }

pub fn trail(corners: [(F64, F64)], label: Name? = name(), width: Margin = 2.0) -> Feature {
  Feature { shape: :trail(Trail { points: points(corners), width }), name: label }
}

pub fn area(left: F64, top: F64, right: F64, bottom: F64) -> Area {
  Area { outline: points([(left, top), (right, top), (right, bottom), (left, bottom)]) }
}

pub const whole = Bounds { left: 0.0, top: 0.0, right: 600.0, bottom: 600.0 }

pub fn sheet_of(features: List<Feature>, keep_clear: List<Area> = []) -> Sheet {
  Sheet { frame: whole, features, keep_clear }
}

pub fn finished(sheet: Sheet) -> Layout {
  :finished(layout) = place_labels(sheet) else panic("expected a finished map")
  layout
}

pub fn fates_of(sheet: Sheet) -> List<Fate> { finished(sheet).fates }

// Returns what becomes of a name that has the sheet to itself.
pub fn fate_of(feature: Feature) -> Fate { fates_of(sheet_of([feature]))[0] }

pub fn pose_of(fate: Fate) -> Pose {
  :placed(pose) = fate else panic("expected a placed name, and got {fate}")
  pose
}

// Returns the center of a name, to three places.
pub fn center_of(pose: Pose) -> Point {
  point(pose.center.x.round_to(3), pose.center.y.round_to(3))
}

pub fn is_blocked_by_just(fate: Fate, expected: [Obstacle]) -> Bool {
  fate is :left_out(:no_spot(:blocked(given))) and Set.of(given) == Set.of(expected)
}

// A bid that's 10 wide, on one line with all the others. Its leader, if it has one, runs straight
// down from it.
pub fn bid(x: Int, cost: F64 = 0.0, has_leader: Bool = false) -> Bid {
  center = point(F64(x), 0.0)
  leader = if has_leader { Leader { start: point(F64(x), 9.0), end: center } } else { none }
  footprint = Rect.new(center, 0.0, 10.0, 1.0)
  Bid { label: Label { footprint, width: 10.0, height: 1.0, leader, spacing: 0.0 }, cost }
}

// An entrant with such bids at these places, and then costlier ones with leaders.
pub fn entrant(importance: Int, places: [Int], with_leaders: [Int] = []) -> Entrant {
  last_resorts = with_leaders.map(x => bid(x, 2.0, has_leader: true))
  Entrant { rank: Rank { importance }, bids: places.map(x => bid(x)) + last_resorts }
}
