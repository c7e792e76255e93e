// Which name gives way when there isn't room for all.

import ../hikelabels { place_labels }
import ../placer/geometry { Bounds }
import ../placer/layout { Fate }
import ../placer/samples { area, fates_of, name, peak, pose_of, sheet_of, trail }
import ../placer/sheet { Feature, Leaders, Length, Name, Sheet }

test "of two names that want the same room, the lesser one moves" {
  fates = fates_of(sheet_of([peak(200.0, 200.0, name(1)), peak(240.0, 210.0, name(9))]))
  expect pose_of(fates[1]).center.x > 270.0 and pose_of(fates[1]).center.y < 205.0
  expect pose_of(fates[0]).center.x <= 200.0
}

// Areas leave one slot, which has room for the name of the peak or of the path.
fn one_slot(peak_importance: Int, path_importance: Int) -> List<Fate> {
  features = [
    trail([(215, 217), (285, 217)], name(path_importance)),
    peak(200.0, 200.0, name(peak_importance)),
  ]

  walls = [
    area(0.0, 0.0, 600.0, 194.5),
    area(0.0, 0.0, 195.0, 600.0),
    area(0.0, 219.0, 600.0, 600.0),
  ]
  fates_of(sheet_of(features, walls))
}

test "when one has to go, it's the less important, and the path if they're equal" {
  expect one_slot(9, 1) is [:left_out(:crowded_out([1])), :placed(_)]
  expect one_slot(5, 5) is [:left_out(:crowded_out([1])), :placed(_)]
  expect one_slot(1, 9) is [:placed(_), :left_out(:crowded_out([0]))]
}

fn wide(width: Length, importance: Int) -> Name { Name { ..name(importance), width } }

fn is_shown(fate: Fate) -> Bool { fate is :placed(_) | :with_leader(_, _) }

fn without_names_below(least: Int, sheet: Sheet) -> Sheet {
  features = sheet.features.map(feature => {
    is_lesser = feature.name is some(label) and label.pin is none and label.importance < least
    if is_lesser { Feature { ..feature, name: none } } else { feature }
  })

  Sheet { ..sheet, features }
}

// For each rank of at least this importance, from the highest down, returns how many of its names
// are shown, and how many of those have no leader.
fn standing(least: Int, sheet: Sheet) -> List<(Int, Int)> {
  :finished(layout) | :draft(layout, _) = place_labels(sheet)
  var counts = Map<(Int, Bool), (Int, Int)>()
  for at, feature in sheet.features {
    label = feature.name else continue
    if label.pin is not none or label.importance < least { continue }
    edit count = counts.get_or_insert((label.importance, feature.shape is :peak(_)), (0, 0))
    if is_shown(layout.fates[at]) { count.0 += 1 }
    if layout.fates[at] is :placed(_) { count.1 += 1 }
  }

  counts.entry_list().sorted_by(entry => entry.key).reversed().map(entry => entry.value)
}

// Returns for how many of 100 seeds a feature is named, and checks that the names below this
// importance cost the others nothing.
fn seeds_naming(feature: Size, least: Int, sheet: Sheet) -> Int {
  var count = 0
  for seed in 0..100 {
    full = Sheet { ..sheet, seed }
    expect standing(least, full) >= standing(least, without_names_below(least, full))
    if is_shown(fates_of(full)[feature]) { count += 1 }
  }

  count
}

test "naming a minor path doesn't cost a peak its name" {
  features = [
    peak(27.0, 76.0, wide(40.0, 7)),
    peak(131.0, 27.0, wide(60.0, 6)),
    peak(32.0, 20.0, wide(50.0, 5)),
    peak(105.0, 59.0, wide(50.0, 4)),
    peak(121.0, 65.0, none),
    peak(38.0, 6.0, wide(50.0, 3)),
    trail([(7, 34), (50, 34)], wide(40.0, 1)),
  ]

  frame = Bounds { left: 0.0, top: 0.0, right: 151.0, bottom: 79.0 }
  expect seeds_naming(5, 3, Sheet { ..sheet_of(features), frame }) >= 90
}

test "naming a minor peak doesn't cost a greater one its name, with leaders and pixels" {
  set_time_limit(120s)
  features = [
    peak(109.0, 60.0, wide(80.0, 5)),
    peak(22.0, 86.0, wide(50.0, 4)),
    peak(65.0, 92.0, wide(70.0, 3)),
    peak(65.0, 48.0, wide(70.0, 2)),
    peak(12.0, 44.0, wide(70.0, 1)),
  ]

  frame = Bounds { left: 0.0, top: 0.0, right: 136.0, bottom: 93.0 }
  leaders = Leaders { longest: 60.0, least_importance: 1 }
  expect seeds_naming(2, 2, Sheet { ..sheet_of(features), frame, leaders, pixel: 1.0 }) >= 90
}
