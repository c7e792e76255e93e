import ./samples { peak, pinned }

test "each two pins that overlap are listed once" {
  features = [
    peak(0.0, 0.0, pinned(100.0, 100.0)),
    peak(0.0, 0.0),
    peak(0.0, 0.0, pinned(150.0, 100.0)),
    peak(0.0, 0.0, pinned(90.0, 100.0)),
    peak(0.0, 0.0, pinned(100.0, 100.0)),
  ]

  pairs = clashes(features).map(clash => (clash.first, clash.second))
  expect pairs == [(0, 2), (0, 3), (0, 4), (2, 4), (3, 4)]
}

test "a pin's angle counts" {
  above = peak(0.0, 0.0, pinned(100.0, 80.0))
  expect clashes([above, peak(0.0, 0.0, pinned(100.0, 100.0))]).is_empty()
  expect clashes([above, peak(0.0, 0.0, pinned(100.0, 100.0, 1.5))]).size == 1
}
