import math { pi }
import random
import ./placer/geometry { Bounds, Point, Rect }
import ./placer/sheet { Area, Leaders, Length, Margin, Name, Peak, Pose, Shape, Trail }
import ./placer/pins { Clash }
import ./placer/spots { Lack }
import ./placer/samples {
  area, fates_of, finished, name, peak, pinned, point, points, pose_of, sheet_of, trail,
}

test "an empty map has nothing to place" { expect fates_of(sheet_of([])).is_empty() }

test "a lone peak's name is level, and at its upper right" {
  fates = fates_of(sheet_of([peak(200.0, 200.0), peak(400.0, 400.0, none)]))
  pose = pose_of(fates[0])
  expect pose.angle == 0.0 and pose.center.x > 230.0 and pose.center.y < 195.0
  expect fates[1] == :unnamed
}

test "of two names that want the same room, the lesser one moves" {
  fates = fates_of(sheet_of([peak(200.0, 200.0, name(1)), peak(240.0, 210.0, name(9))]))
  expect pose_of(fates[1]).center.x > 270.0 and pose_of(fates[1]).center.y < 205.0
  expect pose_of(fates[0]).center.x <= 200.0
}

test "a pin stays put, and the most important name makes way for it" {
  fates = fates_of(sheet_of([
    peak(200.0, 200.0, name(Int.max_value())),
    peak(280.0, 195.0, pinned(240.1, 195.7, 0.1)),
  ]))

  expect fates[1] == :pinned(Pose { center: point(240.1, 195.7), angle: 0.1 })
  expect pose_of(fates[0]).center.x < 200.0
}

test "a name that a pin leaves no room for is left out, and the pin is blamed" {
  banner = Name { ..pinned(200.0, 200.0), width: 200.0, height: 60.0 }
  fates = fates_of(sheet_of([peak(200.0, 200.0, name(9)), peak(200.0, 240.0, banner)]))
  expect fates[0] == :left_out(:crowded_out([1]))
}

test "pins that overlap both stay, and make the map a draft" {
  sheet = sheet_of([
    peak(60.0, 100.0, pinned(100.0, 100.0)),
    peak(190.0, 100.0, pinned(150.0, 100.0)),
    peak(300.0, 300.0),
  ])

  :draft(layout, clashes) = place_labels(sheet) else panic("expected a draft")
  expect clashes == [Clash { first: 0, second: 1 }]
  expect layout.fates is [:pinned(_), :pinned(_), :placed(_)]
}

test "pins that only touch don't clash" {
  stacked = [peak(60.0, 100.0, pinned(100.0, 100.0)), peak(140.0, 110.0, pinned(100.0, 110.0))]
  expect place_labels(sheet_of(stacked)) is :finished(_)
}

test "a name in the corner of the frame turns inward" {
  pose = pose_of(fates_of(sheet_of([peak(595.0, 2.0)]))[0])
  expect pose.center.x <= 570.0 and pose.center.y >= 5.0
}

test "a summit just outside the frame isn't named, though its name would fit inside" {
  expect fates_of(sheet_of([peak(-1.0, 300.0)])) == [:left_out(:no_spot(:off_the_map))]
}

test "a name avoids an area to keep clear" {
  sheet = sheet_of([peak(200.0, 200.0)], [area(200.0, 0.0, 400.0, 400.0)])
  expect pose_of(fates_of(sheet)[0]).center.x < 170.0
}

test "a name stays off the part of an area that its outline goes around twice" {
  shore =
    points([(0, 0), (500, 0), (500, 500), (90, 500), (90, 90), (600, 90), (600, 600), (0, 600)])
  lake = Area { outline: shore }
  expect fates_of(sheet_of([peak(300.0, 300.0)], [lake]))
    == [:left_out(:no_spot(:blocked([:clear_area(0)])))]
}

test "a name with no clear spot says what's in the way" {
  sheet = sheet_of([peak(10.0, 200.0)], [area(0.0, 0.0, 9.0, 9.0), area(20.0, 0.0, 400.0, 400.0)])
  expect fates_of(sheet) == [:left_out(:no_spot(:blocked([:clear_area(1), :edge])))]
}

test "a pin stays on a clear area and over the edge, with a warning for each" {
  layout =
    finished(sheet_of([peak(50.0, 200.0, pinned(10.0, 200.0))], [area(0.0, 0.0, 9.0, 400.0)]))
  expect layout.fates is [:pinned(_)]
  expect layout.warnings.map(warning => warning.obstacle) == [:edge, :clear_area(0)]
}

test "a name keeps away from the next summit, even one that has no name" {
  fates = fates_of(sheet_of([peak(200.0, 200.0), peak(275.0, 195.0, none)]))
  expect pose_of(fates[0]).center.x <= 200.0
}

test "twin summits have their names on their outer sides" {
  fates = fates_of(sheet_of([peak(200.0, 200.0), peak(212.0, 200.0)]))
  expect pose_of(fates[0]).center.x < 170.0 and pose_of(fates[1]).center.x > 242.0
}

test "two summits at one point can't be told apart, so neither is named" {
  expect fates_of(sheet_of([peak(200.0, 200.0, name(9)), peak(200.0, 200.0)])) == [
    :left_out(:no_spot(:blocked([:neighbor(1)]))),
    :left_out(:no_spot(:blocked([:neighbor(0)]))),
  ]
}

test "a pin that's as near another summit as its own gets a warning" {
  features = [peak(200.0, 200.0, pinned(260.0, 200.0)), peak(320.0, 200.0, none)]
  expect finished(sheet_of(features)).warnings == [Warning { feature: 0, obstacle: :neighbor(1) }]

  nearer = [peak(224.0, 200.0, pinned(260.0, 200.0)), features[1]]
  expect finished(sheet_of(nearer)).warnings.is_empty()
}

test "a pin that's tight against its summit is still held to the sheet's gap" {
  tight = peak(224.5, 200.0, pinned(260.0, 200.0))
  for neighbor in [peak(302.5, 200.0, none), trail([(230, 208), (290, 208)], none)] {
    expect finished(sheet_of([tight, neighbor])).warnings
      == [Warning { feature: 0, obstacle: :neighbor(1) }]
  }
}

test "a pin whose trail has no line is only warned of neighbors that are near it" {
  for lineless in [trail([], pinned(100.0, 100.0)), trail([(100, 90)], pinned(100.0, 100.0))] {
    features = [lineless, peak(140.0, 100.0, none), peak(550.0, 550.0, none)]
    expect finished(sheet_of(features)).warnings == [Warning { feature: 0, obstacle: :neighbor(1) }]
  }
}

test "what's far from both a pin and its feature never changes the pin's warnings" (seed: u32) {
  var rng = random.new(seed)
  corners = List.filled_by(rng.below(4), _ => (F64(rng.below(100)), F64(rng.below(100))))
  label = pinned(100.0 * rng.float(), 100.0 * rng.float(), rng.float())
  own = if rng.chance(0.3) { peak(50.0, 50.0, label) } else { trail(corners, label) }
  nearby = [own, peak(100.0 * rng.float(), 50.0, none), trail([(0, 80), (100, 80)], none)]
  far_off = [peak(550.0, 550.0, none), trail([(0, 590), (600, 590)], none)]
  expect finished(sheet_of(nearby[..] + far_off)).warnings == finished(sheet_of(nearby)).warnings
}

test "a peak's name takes the side that no trail crosses" {
  fates = fates_of(sheet_of([peak(200.0, 200.0), trail([(230, 0), (230, 600)], none)]))
  expect pose_of(fates[0]).center.x < 170.0
}

test "a summit is still named when trails run over it from all sides" {
  ends =
    points([(0, 300), (0, 0), (300, 0), (600, 0), (600, 300), (600, 600), (300, 600), (0, 600)])
  trails = ends.map(end => trail([(300, 300), (end.x, end.y)], none))
  expect fates_of(sheet_of(trails + [peak(300.0, 300.0)])).last() is some(:placed(_))
}

test "a peak's name never lies along a trail" {
  trails = [191.0, 200.0, 209.0].map(y => trail([(0, y), (600, y)], none))
  fates = fates_of(sheet_of(trails + [peak(200.0, 200.0)]))
  expect fates[3] is :left_out(:no_spot(:blocked(obstacles))) and obstacles.size == 3
}

// The only room for the summit's name is to its right, where a trail runs down the sheet.
fn crossed(label: Name, trail_width: Margin) -> Layout {
  features = [peak(300.0, 300.0, label), trail([(313, 100), (313, 500)], none, trail_width)]
  finished(sheet_of(features, [area(0.0, 0.0, 305.0, 600.0)]))
}

const k2 = Name { width: 14.0, height: 10.0, importance: 1 }
const on_the_trail = Pose { center: Point { x: 313.0, y: 300.0 }, angle: 0.0 }

test "a wide trail may not cover most of a short name, and a pin there gets a warning" {
  expect crossed(k2, 8.0).fates[0] is :left_out(:no_spot(:blocked(obstacles)))
    and obstacles.has(:neighbor(1))

  layout = crossed(Name { ..k2, pin: on_the_trail }, 8.0)
  expect layout.fates[0] == :pinned(on_the_trail)
  expect layout.warnings == [Warning { feature: 0, obstacle: :neighbor(1) }]
}

test "a thin trail may cross a short name, and a wide one a long name" {
  expect crossed(k2, 2.0).fates[0] == :placed(on_the_trail)
  expect crossed(Name { ..k2, pin: on_the_trail }, 2.0).warnings.is_empty()
  expect pose_of(crossed(name(), 8.0).fates[0]).center == point(336.0, 300.0)
}

// Cuts a name into 200 slices from top to bottom, and counts those within the gap of a trail.
fn slices_along(trails: [Feature], label: Name, pose: Pose) -> Int {
  ink = trails.flat_map(it => it.shape.strokes())
  along = point(pose.angle.cos(), pose.angle.sin())
  slices = List.filled_by(200, at => {
    center = pose.center + along * (label.width * (F64(at) - 99.5) / 200.0)
    Rect.new(center, pose.angle, 0.0, label.height)
  })

  slices.count(slice => ink.any(stroke => slice.distance_to(stroke) <= 2.0))
}

test "trails of any width and direction are along at most half of a name, or its pin is warned" (
  seed: u32,
) {
  var rng = random.new(seed)
  trails = List.filled_by(1 + rng.below(3), _ => {
    ends = List.filled_by(2, _ => (270.0 + 60.0 * rng.float(), 270.0 + 60.0 * rng.float()))
    trail(ends, none, width: 12.0 * rng.float())
  })

  // The count can be off by a slice for each trail.
  label = Name { width: 6.0 + 34.0 * rng.float(), height: 6.0 + 10.0 * rng.float(), importance: 1 }
  window = [area(0.0, 0.0, 305.0, 600.0)]
  if fates_of(sheet_of([peak(300.0, 300.0, label)] + trails, window))[0] is :placed(pose) {
    expect slices_along(trails, label, pose) <= 100 + trails.size
  }

  pin = Pose { center: point(300.0, 300.0), angle: 2.0 * pi * rng.float() }
  warnings = finished(sheet_of([peak(300.0, 300.0, Name { ..label, pin })] + trails)).warnings
  slices = slices_along(trails, label, pin)
  if (slices - 100).abs() > trails.size {
    expect warnings.any(warning => warning.obstacle is :neighbor(_)) == (slices > 100)
  }
}

fn fate_of(feature: Feature) -> Fate { fates_of(sheet_of([feature]))[0] }

test "a trail's name lies just above its middle" {
  pose = pose_of(fate_of(trail([(100, 300), (500, 300)])))
  expect pose.angle == 0.0 and pose.center.y == 292.0 and (pose.center.x - 300.0).abs() <= 5.0
}

test "a trail's name follows its slope, and is never upside down" {
  expect (pose_of(fate_of(trail([(400, 400), (100, 100)]))).angle - pi / 4.0).abs() < 1e-9
  expect (pose_of(fate_of(trail([(400, 100), (100, 400)]))).angle + pi / 4.0).abs() < 1e-9
}

fn switchbacks() -> List<(F64, F64)> {
  List.filled_by(30, i => (F64(10 + 10 * i), F64(300 + 30 * (i % 2))))
}

test "a trail's name goes on the straight, and not on the switchbacks" {
  pose = pose_of(fate_of(trail(switchbacks() + [(400, 330)])))
  expect pose.center.x > 330.0 and pose.angle.abs() < 0.01
}

test "a trail that can't carry its name says why" {
  expect fate_of(trail(switchbacks())) == :left_out(:no_spot(:too_winding))
  expect fate_of(trail([(100, 100), (159, 100)])) == :left_out(:no_spot(:too_short))
  expect fate_of(trail([(-500, 100), (30, 100)])) == :left_out(:no_spot(:too_short))
  expect fate_of(trail([(100, 100), (100, 100)])) == :left_out(:no_spot(:too_short))
  expect fate_of(trail([])) == :left_out(:no_spot(:too_short))
  expect fate_of(trail([(-500, 100), (-30, 100)])) == :left_out(:no_spot(:off_the_map))
}

test "a leg that's as long as the name is found, though the steps pass over its start" {
  hairpins = trail([(112, 278), (100, 300), (161, 300), (150, 278)])
  center = pose_of(fate_of(hairpins)).center
  expect 130.0 <= center.x <= 131.0 and center.y == 308.0

  // This one is so long that a step is longer than the leg.
  laps = List.filled_by(9000, i => (F64(100 + 30 * (i % 2)), F64(400 + 20 * (i % 3))))
  expect fate_of(trail(laps + [(150, 400), (210, 400), (190, 430)])) is :placed(_)
}

// Returns the loop through these corners from each of them, in each direction.
fn loops_through(corners: [(F64, F64)], label: Name = name()) -> List<Feature> {
  [copy corners, corners.reversed()].flat_map(way => {
    List.filled_by(way.size, start => trail(way[start..] + way[..start + 1], label))
  })
}

const partly_shown: List<(F64, F64)> = [(300, 20), (350, 20), (350, -200), (250, -200), (250, 20)]

test "a loop that's partly off the sheet has one run, wherever it starts" {
  for path in loops_through(partly_shown, Name { ..name(), width: each(80.0, 60.0) }) {
    pose = pose_of(fate_of(path))
    expect pose.angle == 0.0 and (pose.center.y - 20.0).abs() == 8.0
  }

  for (width, lack) in [(130.0, Lack.too_winding), (150.0, Lack.too_short)] {
    for path in loops_through(partly_shown, Name { ..name(), width }) {
      expect fate_of(path) == :left_out(:no_spot(lack))
    }
  }
}

test "a loop that's all on the sheet is named, wherever it starts" {
  straight: List<(F64, F64)> = [(245, 300), (300, 300), (355, 300)]
  for path in loops_through(
    straight + [(355, 330), (330, 360), (300, 330), (270, 360), (245, 330)]
  ) {
    expect fate_of(path) is :placed(_)
  }
}

test "a loop's length counts once, and ends that only nearly meet make no loop" {
  for path in loops_through([(300, 300), (310, 300), (310, 310), (300, 310)]) {
    expect fate_of(path) == :left_out(:no_spot(:too_short))
  }

  nearly = trail(partly_shown + [(299, 20)], Name { ..name(), width: 80.0 })
  expect fate_of(nearly) == :left_out(:no_spot(:too_short))
}

// Walks twice around a loop in 200 steps to a leg. Returns the longest way that it stays on the
// sheet, up to one lap, and the longest that it does so on one leg.
fn longest_shown(corners: [Point]) -> (F64, F64) {
  var walked = 0.0, run = 0.0, longest = 0.0, straight = 0.0
  for at in 0..2 * corners.size {
    start = corners[at % corners.size]
    step = (corners[(at + 1) % corners.size] - start) / 200.0
    var on_leg = 0.0
    for count in 0..200 {
      here = start + step * F64(count)
      is_shown = here.x >= 0.0 and here.y >= 0.0
      (run, on_leg) = if is_shown {
        (run + step.length(), on_leg + step.length())
      } else {
        (0.0, 0.0)
      }

      (longest, straight) = (max(longest, run), max(straight, on_leg))
    }

    walked += 200.0 * step.length()
  }

  (min(longest, walked / 2.0), straight)
}

test "a loop is only too short or too winding if the line that's drawn is, from any trailhead" (
  seed: u32,
) {
  var rng = random.new(seed)
  (inset, size) = (point(1.0, 1.0) * (20.0 - 60.0 * rng.float()), 20.0 + 100.0 * rng.float())
  corners = List.filled_by(2 + rng.below(5), _ => point(rng.float(), rng.float()) * size + inset)
  label = Name { ..name(), width: 20.0 + 80.0 * rng.float() }
  (run, straight) = longest_shown(corners)

  for start in 0..corners.size {
    lap = corners[start..] + corners[..start]
    trailhead = lap[0] + (lap[lap.size - 1] - lap[0]) * rng.float()
    for track in [lap + [lap[0]], [trailhead] + lap + [trailhead]] {
      fate = fate_of(trail(track.map(it => (it.x, it.y)), label))

      // The walk can be off by a step at each end.
      is_short = fate is :left_out(:no_spot(:too_short | :off_the_map))
      if (run - label.width).abs() > 2.0 { expect is_short == (run < label.width) }
      if straight > label.width + 2.0 { expect fate is not :left_out(:no_spot(:too_winding)) }
    }
  }
}

test "a long-distance trail is named where it crosses the sheet" {
  expect fate_of(trail([(-900_000_000, 300), (7_000_000_000, 300)])) is :placed(_)
}

test "a trail's name doesn't sit on the next leg of its own hairpin" {
  y = pose_of(fate_of(trail([(100, 300), (500, 300), (500, 290), (100, 290)]))).center.y
  expect y == 282.0 or y == 308.0
}

test "two trails that run together have their names on their outer sides" {
  fates = fates_of(sheet_of([trail([(100, 300), (500, 300)]), trail([(100, 320), (500, 320)])]))
  expect pose_of(fates[0]).center.y < 300.0 and pose_of(fates[1]).center.y > 320.0
}

test "trails that share a route are named after they part" {
  fates = fates_of(sheet_of([
    trail([(0, 300), (400, 300), (550, 200)]),
    trail([(0, 300), (400, 300), (550, 400)]),
  ]))

  expect pose_of(fates[0]).center.y < 280.0 and pose_of(fates[1]).center.y > 320.0
}

// Areas leave one slot, which has room for the name of the peak or of the path.
fn one_slot(peak_importance: Int, path_importance: Int) -> List<Fate> {
  features = [
    trail([(215, 217), (285, 217)], name(path_importance)),
    peak(200.0, 200.0, name(peak_importance)),
  ]

  walls = [
    area(0.0, 0.0, 600.0, 194.5),
    area(0.0, 0.0, 195.0, 600.0),
    area(0.0, 219.0, 600.0, 600.0),
  ]
  fates_of(sheet_of(features, walls))
}

test "when one has to go, it's the less important, and the path if they're equal" {
  expect one_slot(9, 1) is [:left_out(:crowded_out([1])), :placed(_)]
  expect one_slot(5, 5) is [:left_out(:crowded_out([1])), :placed(_)]
  expect one_slot(1, 9) is [:placed(_), :left_out(:crowded_out([0]))]
}

fn wide(width: Length, importance: Int) -> Name { Name { ..name(importance), width } }

fn is_shown(fate: Fate) -> Bool { fate is :placed(_) | :with_leader(_, _) }

fn without_names_below(least: Int, sheet: Sheet) -> Sheet {
  features = sheet.features.map(feature => {
    is_lesser = feature.name is some(label) and label.pin is none and label.importance < least
    if is_lesser { Feature { ..feature, name: none } } else { feature }
  })

  Sheet { ..sheet, features }
}

// For each rank of at least this importance, from the highest down, returns how many of its names
// are shown, and how many of those have no leader.
fn standing(least: Int, sheet: Sheet) -> List<(Int, Int)> {
  :finished(layout) | :draft(layout, _) = place_labels(sheet)
  var counts = Map<(Int, Bool), (Int, Int)>()
  for at, feature in sheet.features {
    label = feature.name else continue
    if label.pin is not none or label.importance < least { continue }
    edit count = counts.get_or_insert((label.importance, feature.shape is :peak(_)), (0, 0))
    if is_shown(layout.fates[at]) { count.0 += 1 }
    if layout.fates[at] is :placed(_) { count.1 += 1 }
  }

  counts.entry_list().sorted_by(entry => entry.key).reversed().map(entry => entry.value)
}

// Returns for how many of 100 seeds a feature is named, and checks that the names below this
// importance cost the others nothing.
fn seeds_naming(feature: Size, least: Int, sheet: Sheet) -> Int {
  var count = 0
  for seed in 0..100 {
    full = Sheet { ..sheet, seed }
    expect standing(least, full) >= standing(least, without_names_below(least, full))
    if is_shown(fates_of(full)[feature]) { count += 1 }
  }

  count
}

test "naming a minor path doesn't cost a peak its name" {
  features = [
    peak(27.0, 76.0, wide(40.0, 7)),
    peak(131.0, 27.0, wide(60.0, 6)),
    peak(32.0, 20.0, wide(50.0, 5)),
    peak(105.0, 59.0, wide(50.0, 4)),
    peak(121.0, 65.0, none),
    peak(38.0, 6.0, wide(50.0, 3)),
    trail([(7, 34), (50, 34)], wide(40.0, 1)),
  ]

  frame = Bounds { left: 0.0, top: 0.0, right: 151.0, bottom: 79.0 }
  expect seeds_naming(5, 3, Sheet { ..sheet_of(features), frame }) >= 90
}

test "naming a minor peak doesn't cost a greater one its name, with leaders and pixels" {
  set_time_limit(120s)
  features = [
    peak(109.0, 60.0, wide(80.0, 5)),
    peak(22.0, 86.0, wide(50.0, 4)),
    peak(65.0, 92.0, wide(70.0, 3)),
    peak(65.0, 48.0, wide(70.0, 2)),
    peak(12.0, 44.0, wide(70.0, 1)),
  ]

  frame = Bounds { left: 0.0, top: 0.0, right: 136.0, bottom: 93.0 }
  leaders = Leaders { longest: 60.0, least_importance: 1 }
  expect seeds_naming(2, 2, Sheet { ..sheet_of(features), frame, leaders, pixel: 1.0 }) >= 90
}

test "a peak's name slides along to fit between two other summits" {
  features = [peak(200.0, 200.0), peak(170.0, 189.0, none), peak(260.0, 189.0, none)]
  fates = fates_of(sheet_of(features, [area(0.0, 194.5, 600.0, 600.0)]))
  expect (pose_of(fates[0]).center - point(215.0, 189.0)).length() < 1e-9
}

test "a peak isn't called blocked if its name fits between two of the usual places" {
  walls = [area(0.0, 0.0, 600.0, 192.0), area(0.0, 203.0, 600.0, 600.0)]
  center = pose_of(fates_of(sheet_of([peak(200.0, 200.0)], walls))[0]).center
  expect center.x == 236.0 and 197.0 < center.y < 198.0
}

test "a peak with just one usual place moves a hair from it to fit beside a pin" {
  frame = Bounds { left: 296.0, top: 294.0, right: 400.0, bottom: 306.0 }
  features = [peak(300.0, 300.0), peak(500.0, 500.0, pinned(340.0, 311.9))]
  center = pose_of(fates_of(Sheet { ..sheet_of(features), frame })[0]).center
  expect center.x == 336.0 and 299.5 < center.y < 299.9
}

test "a trail isn't called blocked if its name fits on a leg that the steps pass over" {
  into_the_lake = trail([(112, 278), (100, 300), (161, 300), (150, 278), (150, 100)])
  center = pose_of(fates_of(sheet_of([into_the_lake], [area(0.0, 0.0, 600.0, 270.0)]))[0]).center
  expect 130.0 <= center.x <= 131.0 and center.y == 308.0
}

// Returns areas that cover the sheet, but for a window that's a little larger than a name.
fn walls_around(label: Name, pose: Pose) -> List<Area> {
  along = point(pose.angle.cos(), pose.angle.sin())
  (end, edge) = (along * (label.width / 2.0 + 1.5), along.turned() * (label.height / 2.0 + 1.5))
  [end, -end, edge, -edge].map(out => {
    (foot, far) = (pose.center + out, out * 500.0)
    Area { outline: [foot + far.turned(), foot - far.turned(), foot + far] }
  })
}

// Moves a name out from the middle of the sheet, until it's the gap from a shape there.
fn pushed_off(shape: Shape, label: Name, toward: Point, angle: F64) -> Pose {
  var pose = Pose { center: point(300.0, 300.0), angle }
  loop {
    lacking = 2.0 - label.rect_at(pose).distance_to(shape.strokes()[0])
    if lacking < 1e-6 { return pose }
    pose.center += toward * lacking
  }
}

test "a name is placed wherever around its summit or along its trail there's room" (seed: u32) {
  var rng = random.new(seed)
  label = Name { width: 20.0 + 70.0 * rng.float(), height: 6.0 + 10.0 * rng.float(), importance: 1 }
  (middle, turn) = (point(300.0, 300.0), 2.0 * pi * rng.float())
  heading = point(turn.cos(), turn.sin())

  summit = Shape.peak(Peak { at: middle, radius: 8.0 * rng.float() })
  ends = [middle - heading * (50.0 + 50.0 * rng.float()), middle + heading * 100.0]
  path = Shape.trail(Trail { points: ends, width: 4.0 * rng.float() })
  for (shape, toward, angle) in [(summit, heading, 0.0), (path, heading.turned(), turn)] {
    walls = walls_around(label, pushed_off(shape, label, toward, angle))
    expect fates_of(sheet_of([Feature { shape, name: label }], walls)) is [:placed(_)]
  }
}

test "two names in a line don't run together" {
  features = [peak(200.0, 200.0), peak(330.0, 191.0, pinned(299.0, 191.0))]
  expect pose_of(fates_of(sheet_of(features))[0]).center.y > 205.0
}

test "a trail's name keeps farther from a neighbor where its own trail bends away" {
  neighbor = trail([(0, 276), (600, 276)], none)
  below = [area(0.0, 311.0, 600.0, 600.0)]
  straight = trail([(100, 300), (160, 300)])
  bent = trail([(100, 300), (130, 309), (160, 300)])
  expect fates_of(sheet_of([straight, neighbor], below))[0] is :placed(_)
  expect fates_of(sheet_of([bent, neighbor], below))[0] is :left_out(:no_spot(:blocked(obstacles)))
    and obstacles.has(:neighbor(1))
}

test "a name is left out if rounding would part it from its summit" {
  summit = Peak { at: point(9e11, 9e11), radius: 0.0 }
  speck = Name { width: 1e-5, height: 1e-5, importance: 1 }
  sheet = Sheet {
    frame: Bounds.around(summit.at, 1.0, 1.0),
    features: [Feature { shape: :peak(summit), name: speck }],
    keep_clear: [],
    gap: 7e-5,  // The nearest place that an F64 can hold is over 1.2e-4 away.
  }

  expect fates_of(sheet) == [:left_out(:no_spot(:blocked([:own_feature])))]
}

// Numbers from the ends of what a sheet allows, and a few ordinary ones.
const odd_lengths = [5e-324, 1e-160, 1e-9, 1.0, 10.0, 60.0, 300.0, 1e12]

fn odd_length(edit rng: random.Rng) -> Length { odd_lengths[rng.below(odd_lengths.size)] }

fn odd_point(edit rng: random.Rng) -> Point {
  (x, y) = (odd_length(edit rng), odd_length(edit rng))
  point(x * F64(rng.between(-1, 1)), y * F64(rng.between(-1, 1)))
}

fn odd_points(edit rng: random.Rng) -> List<Point> {
  List.filled_by(rng.below(5), _ => odd_point(edit rng))
}

fn odd_feature(edit rng: random.Rng) -> Feature {
  size = if rng.chance(0.3) { 0.0 } else { odd_length(edit rng) }
  shape: Shape = if rng.chance(0.5) {
    :peak(Peak { at: odd_point(edit rng), radius: size })
  } else {
    :trail(Trail { points: odd_points(edit rng), width: size })
  }

  pin = if rng.chance(0.2) {
    Pose { center: odd_point(edit rng), angle: odd_length(edit rng) }
  } else {
    none
  }

  (width, height) = (odd_length(edit rng), odd_length(edit rng))
  importance = [Int.min_value(), 0, Int.max_value()][rng.below(3)]
  Feature { shape, name: Name { width, height, importance, pin } }
}

test "a sheet of extreme numbers gets an answer, with each placed name inside the frame" (
  seed: u32,
) {
  var rng = random.new(seed)
  reach = odd_length(edit rng)
  sheet = Sheet {
    frame: Bounds.around(point(0.0, 0.0), reach, reach),
    features: List.filled_by(3, _ => odd_feature(edit rng)),
    keep_clear: [Area { outline: odd_points(edit rng) }],
    gap: odd_length(edit rng),
    spacing: odd_length(edit rng),
    sweeps: 2,
    leaders: if rng.chance(0.5) {
      Leaders { longest: odd_length(edit rng), least_importance: 0 }
    } else {
      none
    },
    pixel: if rng.chance(0.5) { odd_length(edit rng) } else { none },
  }

  :finished(layout) | :draft(layout, _) = place_labels(sheet)
  for fate in layout.fates {
    if fate is :placed(pose) | :with_leader(pose, _) {
      expect pose.center.x.abs() <= reach and pose.center.y.abs() <= reach
    }
  }
}
