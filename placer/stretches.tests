import ./samples { point, points }

fn run(corners: [(F64, F64)]) -> Run { Run { points: points(corners) } }

const frame = Bounds { left: 0.0, top: 0.0, right: 100.0, bottom: 100.0 }

test "a line is cut where it leaves the frame" {
  line = points([(-100, 10), (100, 10), (100, 20), (200, 20), (200, 50), (0, 50)])
  expect runs_in(frame, line)
    == [run([(0, 10), (100, 10), (100, 20), (100, 20)]), run([(100, 50), (0, 50)])]

  expect runs_in(frame, points([(-10, -10), (500, -10)])).is_empty()
}

test "a loop has the same runs from each corner, and is a ring if it's all in the frame" {
  corners: List<(F64, F64)> = [(10, 10), (90, 10), (90, 90), (10, 90)]
  start = each(0..4)
  line = points(corners[start..] + corners[..start + 1])
  expect runs_in(frame, line) == [Run { ..run(corners + [(10, 10)]), is_ring: true }]
  expect runs_in(Bounds { ..frame, right: 50.0 }, line)
    == [run([(50, 90), (10, 90), (10, 10), (50, 10)])]
}

test "a stretch carries on through the start of a ring" {
  ring = Run { ..run([(20, 0), (40, 0), (20, 30), (0, 0), (20, 0)]), is_ring: true }
  expect gentle(ring, 40.0, 1.0, 8.0, from_corners: true).map(it => it.middle) == points([(20, 0)])
}

test "a straight line has a stretch at each step that leaves room for the span" {
  stretches = gentle(run([(0, 0), (32, 0), (32, 0), (64, 0)]), 48.0, 1.0, 8.0)
  expect stretches.map(stretch => stretch.middle) == points([(24, 0), (32, 0), (40, 0)])
  expect stretches.all(stretch => stretch.sway() == 0.0)
}

test "a stretch runs from left to right, or upward, whichever way the trail was recorded" {
  expect gentle(run([(64, 0), (0, 0)]), 64.0, 1.0, 8.0)[0].along == point(1.0, 0.0)
  expect gentle(run([(0, 0), (0, 64)]), 64.0, 1.0, 8.0)[0].along == point(0.0, -1.0)
  expect gentle(run([(0, 64), (0, 0)]), 64.0, 1.0, 8.0)[0].along == point(0.0, -1.0)
}

test "a bend is gentle until it sways too far" {
  bend = run([(0, 0), (30, -8), (60, 0)])
  [stretch] = gentle(bend, 60.0, 8.5, 100.0) else panic("expected one stretch")
  expect (stretch.above - 8.0).abs() < 1e-9 and stretch.below == 0.0
  expect gentle(bend, 60.0, 7.5, 100.0).is_empty()
}

test "a stretch doesn't start just before a hairpin" {
  expect gentle(run([(10, 0), (0, 1), (100, 2)]), 60.0, 10.0, 1000.0).is_empty()
}

test "jitter doesn't make a track too winding" {
  track = List.filled_by(400, i => point(F64(i) / 4.0, F64(i % 2)))
  expect gentle(Run { points: track }, 60.0, 2.0, 5.0).size > 20
}
