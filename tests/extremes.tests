// Sheets with nothing on them, and numbers from the ends of their ranges.

import random
import ../hikelabels { place_labels }
import ../placer/geometry { Bounds, Point }
import ../placer/samples { fates_of, point, sheet_of }
import ../placer/sheet { Area, Feature, Leaders, Length, Name, Peak, Pose, Shape, Sheet, Trail }

test "an empty map has nothing to place" { expect fates_of(sheet_of([])).is_empty() }

test "a name is left out if rounding would part it from its summit" {
  summit = Peak { at: point(9e11, 9e11), radius: 0.0 }
  speck = Name { width: 1e-5, height: 1e-5, importance: 1 }
  sheet = Sheet {
    frame: Bounds.around(summit.at, 1.0, 1.0),
    features: [Feature { shape: :peak(summit), name: speck }],
    keep_clear: [],
    gap: 7e-5,  // The nearest place that an F64 can hold is over 1.2e-4 away.
  }

  expect fates_of(sheet) == [:left_out(:no_spot(:blocked([:own_feature])))]
}

// Numbers from the ends of what a sheet allows, and a few ordinary ones.
const odd_lengths = [5e-324, 1e-160, 1e-9, 1.0, 10.0, 60.0, 300.0, 1e12]

fn odd_length(edit rng: random.Rng) -> Length { odd_lengths[rng.below(odd_lengths.size)] }

fn odd_point(edit rng: random.Rng) -> Point {
  (x, y) = (odd_length(edit rng), odd_length(edit rng))
  point(x * F64(rng.between(-1, 1)), y * F64(rng.between(-1, 1)))
}

fn odd_points(edit rng: random.Rng) -> List<Point> {
  List.filled_by(rng.below(5), _ => odd_point(edit rng))
}

fn odd_feature(edit rng: random.Rng) -> Feature {
  size = if rng.chance(0.3) { 0.0 } else { odd_length(edit rng) }
  shape: Shape = if rng.chance(0.5) {
    :peak(Peak { at: odd_point(edit rng), radius: size })
  } else {
    :trail(Trail { points: odd_points(edit rng), width: size })
  }

  pin = if rng.chance(0.2) {
    Pose { center: odd_point(edit rng), angle: odd_length(edit rng) }
  } else {
    none
  }

  (width, height) = (odd_length(edit rng), odd_length(edit rng))
  importance = [Int.min_value(), 0, Int.max_value()][rng.below(3)]
  Feature { shape, name: Name { width, height, importance, pin } }
}

test "a sheet of extreme numbers gets an answer, with each placed name inside the frame" (
  seed: u32,
) {
  var rng = random.new(seed)
  reach = odd_length(edit rng)
  sheet = Sheet {
    frame: Bounds.around(point(0.0, 0.0), reach, reach),
    features: List.filled_by(3, _ => odd_feature(edit rng)),
    keep_clear: [Area { outline: odd_points(edit rng) }],
    gap: odd_length(edit rng),
    spacing: odd_length(edit rng),
    sweeps: 2,
    leaders: if rng.chance(0.5) {
      Leaders { longest: odd_length(edit rng), least_importance: 0 }
    } else {
      none
    },
    pixel: if rng.chance(0.5) { odd_length(edit rng) } else { none },
  }

  :finished(layout) | :draft(layout, _) = place_labels(sheet)
  for fate in layout.fates {
    if fate is :placed(pose) | :with_leader(pose, _) {
      expect pose.center.x.abs() <= reach and pose.center.y.abs() <= reach
    }
  }
}
