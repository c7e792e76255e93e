// Where a trail's name goes, and why it may have no place.

import math { pi }
import ../placer/layout { Fate }
import ../placer/samples {
  area, center_of, fate_of, fates_of, is_blocked_by_just, point, pose_of, sheet_of, trail,
}

test "a trail's name lies just above its middle" {
  pose = pose_of(fate_of(trail([(100, 300), (500, 300)])))
  expect pose.angle == 0.0 and pose.center.y == 292.0 and (pose.center.x - 300.0).abs() <= 5.0
}

test "a trail's name follows its slope, and is never upside down" {
  expect (pose_of(fate_of(trail([(400, 400), (100, 100)]))).angle - pi / 4.0).abs() < 1e-9
  expect (pose_of(fate_of(trail([(400, 100), (100, 400)]))).angle + pi / 4.0).abs() < 1e-9
}

fn switchbacks() -> List<(F64, F64)> {
  List.filled_by(30, i => (F64(10 + 10 * i), F64(300 + 30 * (i % 2))))
}

test "a trail's name goes on the straight, and not on the switchbacks" {
  pose = pose_of(fate_of(trail(switchbacks() + [(400, 330)])))
  expect pose.center.x > 330.0 and pose.angle.abs() < 0.01
}

test "a trail that can't carry its name says why" {
  expect fate_of(trail(switchbacks())) == :left_out(:no_spot(:too_winding))
  expect fate_of(trail([(100, 100), (159, 100)])) == :left_out(:no_spot(:too_short))
  expect fate_of(trail([(-500, 100), (30, 100)])) == :left_out(:no_spot(:too_short))
  expect fate_of(trail([(100, 100), (100, 100)])) == :left_out(:no_spot(:too_short))
  expect fate_of(trail([])) == :left_out(:no_spot(:too_short))
  expect fate_of(trail([(-500, 100), (-30, 100)])) == :left_out(:no_spot(:off_the_map))
}

test "a leg that's as long as the name is found, though the steps pass over its start" {
  hairpins = trail([(112, 278), (100, 300), (161, 300), (150, 278)])
  center = pose_of(fate_of(hairpins)).center
  expect 130.0 <= center.x <= 131.0 and center.y == 308.0

  // This one is so long that a step is longer than the leg.
  laps = List.filled_by(9000, i => (F64(100 + 30 * (i % 2)), F64(400 + 20 * (i % 3))))
  expect fate_of(trail(laps + [(150, 400), (210, 400), (190, 430)])) is :placed(_)
}

test "a trail isn't called blocked if its name fits on a leg that the steps pass over" {
  into_the_lake = trail([(112, 278), (100, 300), (161, 300), (150, 278), (150, 100)])
  center = pose_of(fates_of(sheet_of([into_the_lake], [area(0.0, 0.0, 600.0, 270.0)]))[0]).center
  expect 130.0 <= center.x <= 131.0 and center.y == 308.0
}

test "a long-distance trail is named where it crosses the sheet" {
  expect fate_of(trail([(-900_000_000, 300), (7_000_000_000, 300)])) is :placed(_)
}

test "a trail's name doesn't sit on the next leg of its own hairpin" {
  y = pose_of(fate_of(trail([(100, 300), (500, 300), (500, 290), (100, 290)]))).center.y
  expect y == 282.0 or y == 308.0
}

test "two trails that run together have their names on their outer sides" {
  fates = fates_of(sheet_of([trail([(100, 300), (500, 300)]), trail([(100, 320), (500, 320)])]))
  expect pose_of(fates[0]).center.y < 300.0 and pose_of(fates[1]).center.y > 320.0
}

test "trails that share a route are named after they part" {
  fates = fates_of(sheet_of([
    trail([(0, 300), (400, 300), (550, 200)]),
    trail([(0, 300), (400, 300), (550, 400)]),
  ]))

  expect pose_of(fates[0]).center.y < 280.0 and pose_of(fates[1]).center.y > 320.0
}

test "a trail's name keeps farther from a neighbor where its own trail bends away" {
  neighbor = trail([(0, 276), (600, 276)], none)
  below = [area(0.0, 311.0, 600.0, 600.0)]
  straight = trail([(100, 300), (160, 300)])
  bent = trail([(100, 300), (130, 309), (160, 300)])
  expect fates_of(sheet_of([straight, neighbor], below))[0] is :placed(_)
  expect fates_of(sheet_of([bent, neighbor], below))[0] is :left_out(:no_spot(:blocked(obstacles)))
    and obstacles.has(:neighbor(1))
}

// Returns the fates of a straight trail that's 280 long, given as equal named pieces.
fn in_pieces(count: Size) -> List<Fate> {
  length = 280.0 / F64(count)
  fates_of(sheet_of(List.filled_by(count, at => {
    start = 100.0 + length * F64(at)
    trail([(start, 300), (start + length, 300)])
  })))
}

test "a trail that's given in pieces competes with itself" {
  expect center_of(pose_of(in_pieces(1)[0])) == point(240.0, 292.0)

  fates = in_pieces(4)
  expect center_of(pose_of(fates[0])) == point(130.0, 292.0)
  expect center_of(pose_of(fates[3])) == point(350.0, 292.0)
  expect is_blocked_by_just(fates[1], [:neighbor(0), :neighbor(2)])
  expect is_blocked_by_just(fates[2], [:neighbor(1), :neighbor(3)])

  expect in_pieces(5).all(fate => fate == :left_out(:no_spot(:too_short)))
}
