import random
import ./geometry { Bounds }
import ./layout { Fate, Warning }
import ./sheet { Area, Feature, Leaders, Length }
import ./samples {
  area, center_of, fates_of, finished, is_blocked_by_just, name, peak, point, sheet_of, summit,
  trail, whole,
}

// A sheet on which a peak of importance 5 or more may have a leader.
fn with_leaders(
  features: List<Feature>,
  keep_clear: List<Area> = [],
  frame: Bounds = whole,
  longest: Length = 60.0,
  pixel: Length? = none,
) -> Sheet {
  leaders = Leaders { longest, least_importance: 5 }
  Sheet { ..sheet_of(features, keep_clear), frame, leaders, pixel }
}

const major = summit(name(9))

fn leader_of(fate: Fate) -> Leader {
  :with_leader(_, leader) = fate else panic("expected a leader, and got {fate}")
  leader
}

fn ringed(importance: Int = 9) -> List<Feature> {
  ring = [(280.0, 300.0), (320.0, 300.0), (300.0, 280.0), (300.0, 320.0)]
  [summit(name(importance))] + ring.map(((x, y)) => peak(x, y, none))
}

test "a ringed peak has a short leader, which passes between two of the ring" {
  fates = fates_of(with_leaders(ringed(each(9, 5)), longest: each(60.0, 1e12)))
  :with_leader(pose, leader) = fates[0] else panic("expected a leader")
  expect ((leader.start - point(300.0, 300.0)).length() - 4.0).abs() < 1e-9
  expect (leader.end - (pose.center + point(-30.0, 5.0))).length() < 1e-9 and pose.angle == 0.0
  expect 21.4 < leader.length() < 24.0 and leader.end.x > 318.0 and leader.end.y < 282.0
}

test "a ringed peak is blocked by the ring if it may have no leader that's long enough" {
  ring = [1, 2, 3, 4].map(at => Obstacle.neighbor(at))
  expect is_blocked_by_just(fates_of(with_leaders(ringed(), longest: 21.0))[0], ring)
  expect is_blocked_by_just(fates_of(with_leaders(ringed(4)))[0], ring)
  expect is_blocked_by_just(fates_of(sheet_of(ringed()))[0], ring)
}

test "a name that has room beside its summit stays there" {
  expect fates_of(with_leaders([major])) == fates_of(with_leaders([summit()]))
}

test "a trail, a pin and a summit outside the frame get no leader" {
  lake = [area(0.0, 280.0, 600.0, 320.0)]
  expect fates_of(with_leaders([trail([(0, 300), (600, 300)], name(9))], lake)) is [:left_out(_)]
  expect fates_of(with_leaders([peak(-1.0, 300.0, name(9))])) == [:left_out(:no_spot(:off_the_map))]

  pin = Pose { center: point(100.0, 100.0), angle: 0.0 }
  expect fates_of(with_leaders([summit(Name { ..name(9), pin })])) == [:pinned(pin)]
}

test "pinning a name where it stood drops its leader, and she's warned of the ring" {
  expect fates_of(with_leaders(ringed()))[0] is :with_leader(pose, _)
    and center_of(pose) == point(348.385, 276.615)

  pin = Pose { center: point(348.0, 277.0), angle: 0.0 }
  layout = finished(with_leaders([summit(Name { ..name(9), pin })] + ringed()[1..]))
  expect layout.fates[0] == :pinned(pin)
  expect layout.warnings.size == 4
  expect Set.of(layout.warnings)
    == Set.of([1, 2, 3, 4].map(at => Warning { feature: 0, obstacle: :neighbor(at) }))
}

test "a summit on the edge of the frame may have a leader, and one a hair beyond it may not" {
  ring = [peak(20.0, 300.0, none), peak(0.0, 280.0, none), peak(0.0, 320.0, none)]
  expect fates_of(with_leaders([peak(0.0, 300.0, name(9))] + ring))[0] is :with_leader(pose, _)
    and center_of(pose) == point(48.385, 276.615)
  expect fates_of(with_leaders([peak(-0.001, 300.0, name(9))] + ring))[0]
    == :left_out(:no_spot(:off_the_map))
}

// The only way out for the first summit is to the upper right, past the second.
fn cornered(importance: Int, rival: Name?, keep_clear: List<Area> = []) -> List<Fate> {
  features = [summit(name(importance)), peak(320.0, 300.0, rival), peak(300.0, 280.0, none)]
  frame = Bounds { left: 290.0, top: 268.0, right: 400.0, bottom: 306.0 }
  fates_of(with_leaders(features, keep_clear, frame))
}

test "a lesser name goes to let a leader through, and a greater one doesn't" {
  fates = cornered(9, Name { ..name(1), height: 30.0 })
  expect leader_of(fates[0]).end.x > 300.0 and leader_of(fates[0]).end.y < 300.0
  expect fates[1] == :left_out(:crowded_out([0]))

  expect cornered(5, Name { ..name(9), height: 30.0 })
    is [:left_out(:crowded_out([1])), :placed(_), _]
}

test "a pin across the only way out crowds a name out, and an area there blocks it" {
  pin = Pose { center: point(311.0, 289.0), angle: 0.0 }
  fates = cornered(9, Name { width: 12.0, height: 12.0, importance: 1, pin })
  expect fates[..2] == [:left_out(:crowded_out([1])), :pinned(pin)]

  expect cornered(9, none, [area(305.0, 283.0, 317.0, 295.0)])[0]
      is :left_out(:no_spot(:blocked(obstacles)))
    and obstacles.has(:clear_area(0))
}

// Two summits want the room between them, and a corridor runs down from the first.
fn in_a_corridor(importance: Int, rival: Int, others: List<Feature> = []) -> List<Fate> {
  walls = [area(200.0, 294.0, 296.0, 330.0), area(304.0, 307.0, 386.0, 330.0)]
  frame = Bounds { left: 200.0, top: 294.0, right: 386.0, bottom: 400.0 }
  features = [summit(name(importance)), peak(380.0, 300.0, name(rival))] + others
  fates_of(with_leaders(features, walls, frame))
}

test "a name takes no leader to make room for a lesser one" {
  expect in_a_corridor(9, 1) is [:placed(pose), :left_out(:crowded_out([0]))]
    and pose.center.x > 300.0
}

test "a name takes a leader when one that may displace it has its place" {
  [:with_leader(pose, leader), :placed(rival)] = in_a_corridor(5, each(9, 5)) else {
    panic("expected both names")
  }

  expect leader.start == point(300.0, 304.0) and leader.end.x == 300.0
  expect pose.center.y - 5.0 > 330.0 and rival.center.x < 380.0
}

test "a leader may cross a trail, but not lie along one" {
  expect in_a_corridor(5, 9, [trail([(200, 320), (386, 320)], none)])[0] is :with_leader(_, _)

  road = trail([(300, 300), (300, 400)], none, width: 8.0)
  expect in_a_corridor(5, 9, [road])[0] == :left_out(:crowded_out([1]))
}

test "a leader goes on past a pin that's beside its way" {
  pin = Pose { center: point(308.0, 338.0), angle: 0.0 }
  others = [peak(380.0, 395.0, Name { width: 10.0, height: 10.0, importance: 1, pin })]
  expect leader_of(in_a_corridor(5, 9, others)[0]).end.y > 343.0
}

test "a leader takes a way that crosses no trail" {
  path = trail([(300, 290), (310, 290), (310, 310), (290, 310), (290, 300)], none)
  end = leader_of(fates_of(with_leaders(ringed() + [path]))[0]).end
  expect end.x < 300.0 and end.y < 300.0
}

test "two summits at one point get no leader" {
  twin = Feature { shape: :peak(Peak { at: point(300.0, 300.0), radius: 1.0 }), name: none }
  fates = fates_of(with_leaders([major, twin], longest: each(60.0, 1e12)))
  expect is_blocked_by_just(fates[0], [:neighbor(1)])
}

test "a leader is as long as it has to be, if the longest allows" {
  walls = [area(0.0, 0.0, 299.0, 560.0), area(301.0, 0.0, 600.0, 560.0)]
  leader = leader_of(fates_of(with_leaders([major], walls, longest: 1e12))[0])
  expect 256.0 < leader.length() < 273.0
  expect fates_of(with_leaders([major], walls, longest: 256.0))[0]
    is :left_out(:no_spot(:blocked(_)))
}

test "a more generous longest never loses a name" (seed: u32) {
  var rng = random.new(seed)
  crowd =
    List.filled_by(40, _ => peak(200.0 + 200.0 * rng.float(), 200.0 + 200.0 * rng.float(), none))
  (features, short) = ([major] + crowd, 80.0 * rng.float() + 1.0)
  for pixel in [none, Length.of(0.1 + 12.0 * rng.float())] {
    fate = fates_of(with_leaders(features, longest: short, pixel: pixel))[0]
    if fate is not :with_leader(_, _) { continue }

    for longest in [short + rng.float(), 1e12] {
      expect fates_of(with_leaders(features, longest: longest, pixel: pixel))[0]
        is :with_leader(_, _)
    }
  }
}

test "a name with a leader starts on a whole pixel, and its leader runs to there" {
  :with_leader(pose, leader) =
    fates_of(with_leaders(ringed(), pixel: 0.5))[0] else panic("expected a leader")
  expect pose.center - point(30.0, 5.0) == point(318.5, 271.5) and leader.end == point(318.5, 281.5)
}

test "a name takes another pixel if the nearest would make its leader too long" {
  expect leader_of(fates_of(with_leaders(ringed(), pixel: 0.25))[0]).end == point(318.5, 281.5)
  expect leader_of(fates_of(with_leaders(ringed(), longest: 22.1, pixel: 0.25))[0]).end
    == point(318.25, 281.5)
  expect fates_of(with_leaders(ringed(), longest: 22.1, pixel: 0.5))[0]
    is :left_out(:no_spot(:blocked(_)))
}

test "a name takes the next pixel beside its summit sooner than a leader" {
  frame = Bounds { left: 296.0, top: 295.0, right: 400.0, bottom: 305.0 }
  pin = Name {
    width: 6.0,
    height: 1.0,
    importance: 1,
    pin: Pose { center: point(297.5, 300.0), angle: 0.0 },
  }

  features = [peak(300.2, 300.0, name(9)), peak(0.0, 0.0, pin)]
  expect fates_of(with_leaders(features, [], frame, pixel: 1.0))[0] is :placed(pose)
    and pose.center.x == 337.0
}

fn clear_poses(longest: Length, pixel: Length) -> List<Pose> {
  leaders = Leaders { longest, least_importance: 1 }
  sheet = Sheet { ..sheet_of([major, peak(320.0, 300.0, none)]), leaders, pixel }
  scene = Scene.new(sheet)
  places(scene, 0, name())
    .filter(
      it => it.leader is some(leader) and is_unobstructed(scene, 0, name().rect_at(it.pose), leader)
    )
    .map(it => it.pose)
}

test "on a screen, a more generous longest is offered every short leader too" (seed: u32) {
  var rng = random.new(seed)
  (short, pixel) = (10.0 + 50.0 * rng.float(), 0.1 + 12.0 * rng.float())
  generous = clear_poses(1e12, pixel)
  expect clear_poses(short, pixel).all(pose => generous.has(pose))
}
