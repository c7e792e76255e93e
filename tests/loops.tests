// Trails that end where they start.

import random
import ../placer/geometry { Point }
import ../placer/samples { fate_of, name, point, pose_of, trail }
import ../placer/sheet { Feature, Name }
import ../placer/spots { Lack }

// Returns the loop through these corners from each of them, in each direction.
fn loops_through(corners: [(F64, F64)], label: Name = name()) -> List<Feature> {
  [copy corners, corners.reversed()].flat_map(way => {
    List.filled_by(way.size, start => trail(way[start..] + way[..start + 1], label))
  })
}

const partly_shown: List<(F64, F64)> = [(300, 20), (350, 20), (350, -200), (250, -200), (250, 20)]

test "a loop that's partly off the sheet has one run, wherever it starts" {
  for path in loops_through(partly_shown, Name { ..name(), width: each(80.0, 60.0) }) {
    pose = pose_of(fate_of(path))
    expect pose.angle == 0.0 and (pose.center.y - 20.0).abs() == 8.0
  }

  for (width, lack) in [(130.0, Lack.too_winding), (150.0, Lack.too_short)] {
    for path in loops_through(partly_shown, Name { ..name(), width }) {
      expect fate_of(path) == :left_out(:no_spot(lack))
    }
  }
}

test "a loop that's all on the sheet is named, wherever it starts" {
  straight: List<(F64, F64)> = [(245, 300), (300, 300), (355, 300)]
  for path in loops_through(
    straight + [(355, 330), (330, 360), (300, 330), (270, 360), (245, 330)]
  ) {
    expect fate_of(path) is :placed(_)
  }
}

test "a loop's length counts once, and ends that only nearly meet make no loop" {
  for path in loops_through([(300, 300), (310, 300), (310, 310), (300, 310)]) {
    expect fate_of(path) == :left_out(:no_spot(:too_short))
  }

  nearly = trail(partly_shown + [(299, 20)], Name { ..name(), width: 80.0 })
  expect fate_of(nearly) == :left_out(:no_spot(:too_short))
}

// Walks twice around a loop in 200 steps to a leg. Returns the longest way that it stays on the
// sheet, up to one lap, and the longest that it does so on one leg.
fn longest_shown(corners: [Point]) -> (F64, F64) {
  var walked = 0.0, run = 0.0, longest = 0.0, straight = 0.0
  for at in 0..2 * corners.size {
    start = corners[at % corners.size]
    step = (corners[(at + 1) % corners.size] - start) / 200.0
    var on_leg = 0.0
    for count in 0..200 {
      here = start + step * F64(count)
      is_shown = here.x >= 0.0 and here.y >= 0.0
      (run, on_leg) = if is_shown {
        (run + step.length(), on_leg + step.length())
      } else {
        (0.0, 0.0)
      }

      (longest, straight) = (max(longest, run), max(straight, on_leg))
    }

    walked += 200.0 * step.length()
  }

  (min(longest, walked / 2.0), straight)
}

test "a loop is only too short or too winding if the line that's drawn is, from any trailhead" (
  seed: u32,
) {
  var rng = random.new(seed)
  (inset, size) = (point(1.0, 1.0) * (20.0 - 60.0 * rng.float()), 20.0 + 100.0 * rng.float())
  corners = List.filled_by(2 + rng.below(5), _ => point(rng.float(), rng.float()) * size + inset)
  label = Name { ..name(), width: 20.0 + 80.0 * rng.float() }
  (run, straight) = longest_shown(corners)

  for start in 0..corners.size {
    lap = corners[start..] + corners[..start]
    trailhead = lap[0] + (lap[lap.size - 1] - lap[0]) * rng.float()
    for track in [lap + [lap[0]], [trailhead] + lap + [trailhead]] {
      fate = fate_of(trail(track.map(it => (it.x, it.y)), label))

      // The walk can be off by a step at each end.
      is_short = fate is :left_out(:no_spot(:too_short | :off_the_map))
      if (run - label.width).abs() > 2.0 { expect is_short == (run < label.width) }
      if straight > label.width + 2.0 { expect fate is not :left_out(:no_spot(:too_winding)) }
    }
  }
}
