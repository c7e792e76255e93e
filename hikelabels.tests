import ./placer/samples { name, peak, sheet_of }

fn pose_of(fate: Fate) -> Pose {
  :placed(pose) = fate else panic("expected a placed name, and got {fate}")
  pose
}

test "an empty map has nothing to place" { expect place_labels(sheet_of([])).is_empty() }

test "a lone peak's name is level, and at its upper right" {
  fates = place_labels(sheet_of([peak(200.0, 200.0), peak(400.0, 400.0, none)]))
  pose = pose_of(fates[0])
  expect pose.angle == 0.0 and pose.center.x > 230.0 and pose.center.y < 195.0
  expect fates[1] == :unnamed
}

test "of two names that want the same room, the lesser one moves" {
  fates = place_labels(sheet_of([peak(200.0, 200.0, name(1)), peak(240.0, 210.0, name(9))]))
  expect pose_of(fates[1]).center.x > 270.0 and pose_of(fates[1]).center.y < 205.0
  expect pose_of(fates[0]).center.x <= 200.0
}
