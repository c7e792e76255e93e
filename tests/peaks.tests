// Where a peak's name goes among other summits and their names.

import ../placer/samples {
  area, center_of, fate_of, fates_of, name, peak, pinned, point, pose_of, sheet_of, summit,
}

test "a lone peak's name is level, and at its upper right" {
  fates = fates_of(sheet_of([peak(200.0, 200.0), peak(400.0, 400.0, none)]))
  pose = pose_of(fates[0])
  expect pose.angle == 0.0 and pose.center.x > 230.0 and pose.center.y < 195.0
  expect fates[1] == :unnamed
}

test "a name in the corner of the frame turns inward" {
  pose = pose_of(fates_of(sheet_of([peak(595.0, 2.0)]))[0])
  expect pose.center.x <= 570.0 and pose.center.y >= 5.0
}

test "a summit just outside the frame isn't named, though its name would fit inside" {
  expect fates_of(sheet_of([peak(-1.0, 300.0)])) == [:left_out(:no_spot(:off_the_map))]
}

test "a summit on the edge of the frame is named, and one a hair beyond it isn't" {
  expect center_of(pose_of(fate_of(peak(0.0, 300.0)))) == point(34.243, 290.757)
  expect center_of(pose_of(fate_of(peak(600.0, 300.0)))) == point(565.757, 290.757)
  expect fate_of(peak(600.001, 300.0)) == :left_out(:no_spot(:off_the_map))
}

test "a name keeps away from the next summit, even one that has no name" {
  fates = fates_of(sheet_of([peak(200.0, 200.0), peak(275.0, 195.0, none)]))
  expect pose_of(fates[0]).center.x <= 200.0
}

test "twin summits have their names on their outer sides" {
  fates = fates_of(sheet_of([peak(200.0, 200.0), peak(212.0, 200.0)]))
  expect pose_of(fates[0]).center.x < 170.0 and pose_of(fates[1]).center.x > 242.0
}

test "two summits at one point can't be told apart, so neither is named" {
  expect fates_of(sheet_of([peak(200.0, 200.0, name(9)), peak(200.0, 200.0)])) == [
    :left_out(:no_spot(:blocked([:neighbor(1)]))),
    :left_out(:no_spot(:blocked([:neighbor(0)]))),
  ]
}

test "a blocked name's reason is cut off at eight obstacles" {
  for (twins, listed) in [(7, 7), (20, 8)] {
    fates = fates_of(sheet_of([summit()] + List.filled(twins, peak(300.0, 300.0, none))))
    :left_out(:no_spot(:blocked(obstacles))) = fates[0] else panic("expected a blocked name")
    expect obstacles.size == listed and Set.of(obstacles).size == listed
    expect obstacles.all(it => it is :neighbor(at) and 1 <= at <= twins)
  }
}

test "a peak's name slides along to fit between two other summits" {
  features = [peak(200.0, 200.0), peak(170.0, 189.0, none), peak(260.0, 189.0, none)]
  fates = fates_of(sheet_of(features, [area(0.0, 194.5, 600.0, 600.0)]))
  expect (pose_of(fates[0]).center - point(215.0, 189.0)).length() < 1e-9
}

test "a peak isn't called blocked if its name fits between two of the usual places" {
  walls = [area(0.0, 0.0, 600.0, 192.0), area(0.0, 203.0, 600.0, 600.0)]
  center = pose_of(fates_of(sheet_of([peak(200.0, 200.0)], walls))[0]).center
  expect center.x == 236.0 and 197.0 < center.y < 198.0
}

test "two names in a line don't run together" {
  features = [peak(200.0, 200.0), peak(330.0, 191.0, pinned(299.0, 191.0))]
  expect pose_of(fates_of(sheet_of(features))[0]).center.y > 205.0
}
