import ./samples { name, point }

fn at(x: F64, y: F64, leader: Leader? = none, spacing: Margin = 2.0) -> Label {
  Label(name(), Pose { center: point(x, y), angle: 0.0 }, leader, spacing)
}

// A name at (0, 100), whose leader comes straight down to it from (0, 0).
fn dropped(spacing: Margin = 2.0) -> Label {
  at(0.0, 100.0, Leader { start: point(0.0, 0.0), end: point(0.0, 95.0) }, spacing)
}

fn do_meet(a: Label, b: Label) -> Bool {
  expect a.meets(b) == b.meets(a)
  a.meets(b)
}

test "a leader keeps just the spacing from another name's text" {
  expect do_meet(dropped(), at(0.0, 50.0))
  expect do_meet(dropped(), at(31.9, 50.0))
  expect not do_meet(dropped(), at(32.0, 50.0))
}

test "a leader may not touch a name, even with no spacing" {
  expect do_meet(dropped(0.0), at(30.0, 50.0, spacing: 0.0))
  expect not do_meet(dropped(0.0), at(30.1, 50.0, spacing: 0.0))
}

test "two leaders keep the spacing from each other" {
  for (x, is_too_near) in [(-20.0, true), (0.0, true), (1.9, true), (2.0, false)] {
    across = at(100.0, 50.0, Leader { start: point(x, 50.0), end: point(70.0, 50.0) })
    expect do_meet(dropped(), across) == is_too_near
  }
}
