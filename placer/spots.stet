// Proposes the places where a name could go.

import math { tau }
import ./geometry { Bounds, Point }
import ./scene { Obstacle, Scene }
import ./sheet { Name, Peak, Pose }

// A place for a name. Its cost is 0 if it's ideal, and about 1 if it's poor.
pub data Spot { pose: Pose, cost: F64 }

// Why a name has no spot at all.
pub type Lack =
  // Its feature lies outside the frame.
  | off_the_map
  // Every place that was tried has one of these in the way.
  | blocked(List<Obstacle>)

// A name's spots, with the cheapest first, or else why it has none.
pub type Offer = spots(List<Spot>) | lacking(Lack)

// Returns the spots where this feature's name may go, whatever the other names do.
pub fn offer(scene: Scene, feature: Size, name: Name) -> Offer {
  :peak(peak) = scene.sheet.features[feature].shape else return :spots([])
  if not scene.sheet.frame.covers(Bounds.around(peak.at, 0.0, 0.0)) {
    return :lacking(:off_the_map)
  }

  var spots = List<Spot>(), in_the_way = List<Obstacle>()
  for spot in around_peak(peak, name, scene.sheet.gap) {
    rect = name.rect_at(spot.pose)
    obstacles = scene.obstacles(feature, rect, scene.sheet.gap)
    if obstacles.is_empty() {
      spots.push(Spot { ..spot, cost: spot.cost + scene.clutter(feature, rect) })
    }

    for obstacle in obstacles { in_the_way.push_unique(obstacle) }
  }

  if spots.is_empty() {
    :lacking(:blocked(in_the_way))
  } else {
    :spots(spots.sorted_by(spot => spot.cost))
  }
}

// The cost of each direction from a summit, clockwise from the right. As in printed maps, the upper
// right is best, the right is better than the left, and above is better than below.
const direction_costs = [
  0.10, 0.20, 0.15, 0.35, 0.40, 0.55, 0.45, 0.50, 0.35, 0.40, 0.25, 0.30, 0.20, 0.15, 0.00, 0.10,
]

// Returns level spots all around a summit, each of them `gap` from its symbol.
fn around_peak(peak: Peak, name: Name, gap: F64) -> List<Spot> {
  List.filled_by(direction_costs.size, step => {
    turn = tau * F64(step) / F64(direction_costs.size)
    direction = Point { x: turn.cos(), y: turn.sin() }
    touch = peak.at + direction * (peak.radius + gap)
    center = touch + Point { x: side(direction.x) * name.width, y: side(direction.y) * name.height }
    Spot { pose: Pose { center, angle: 0.0 }, cost: direction_costs[step] }
  })
}

// A label touches the circle around a summit with a corner, or with the middle of a side if it's
// straight above, below or beside it.
fn side(toward: F64) -> F64 {
  if toward > 0.1 { 0.5 } else if toward < -0.1 { -0.5 } else { 0.0 }
}
