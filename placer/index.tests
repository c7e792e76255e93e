import random
import ./geometry { Point }

fn any_bounds(edit rng: random.Rng) -> Bounds {
  // Whole numbers make edges that touch exactly.
  center = Point { x: F64(rng.below(200)), y: F64(rng.below(200)) }
  Bounds.around(center, F64(rng.below(20)), F64(rng.below(20)))
}

test "an index finds what a look at every part finds" (seed: u32, feature_count: u8) {
  var rng = random.new(seed)
  features =
    List.filled_by(feature_count, _ => List.filled_by(rng.below(6), _ => any_bounds(edit rng)))
  area = any_bounds(edit rng)

  var expected = List<Part>()
  for feature, parts in features {
    for number, bounds in parts {
      if bounds.meets(area) { expected.push(Part { feature, number }) }
    }
  }

  expect Index.new(features).parts_in(area).sorted_by(part => (part.feature, part.number))
    == expected

  first = Index.new(features).first_in(area, part => part.number == 4)
  expect first == Index.new(features).parts_in(area).first_where(part => part.number == 4)
}
