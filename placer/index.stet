// Finds the parts of a map that lie in an area, without looking at each of them.

import ./geometry { Bounds, nowhere }

// One of a feature's numbered parts, such as a segment of its line or a spot for its name.
pub data Part { feature: Size, number: Size }

data Entry { part: Part, bounds: Bounds }

const leaf_size = 16

// A search skips each tree whose bounds it doesn't meet.
type Tree { bounds: Bounds, contents: Contents }
type Contents = leaf(List<Entry>) | fork(Tree, Tree)

// Whether a search of an area finds a part.
spec fn Tree.finds(self, area: Bounds, part: Part) -> Bool {
  @bounds.meets(area) and match @contents {
    :leaf(entries) => has_in(entries, area, part)
    :fork(first, second) => first.finds(area, part) or second.finds(area, part)
  }
}

spec fn has_in(entries: [Entry], area: Bounds, part: Part) -> Bool {
  any entry in entries { entry.part == part and entry.bounds.meets(area) }
}

pub type Index { root: Tree }

pub spec fn Index.finds(self, area: Bounds, part: Part) -> Bool { @root.finds(area, part) }

// Takes the bounds of each part of each feature.
pub fn Index.new(features: [List<Bounds>]) -> Index {
  // No search misses a part that lies in its area.
  claim every feature, parts in features {
    every number, bounds in parts {
      every area: Bounds {
        if bounds.meets(area) { result.finds(area, Part { feature, number }) }
      }
    }
  }

  var entries = entries_of(features)
  sort_into_tiles(edit entries)
  Index { root: Tree.new(entries) }
}

fn entries_of(features: [List<Bounds>]) -> List<Entry> {
  claim every feature, parts in features {
    every number, bounds in parts {
      any entry in result {
        identical(entry, Entry { part: Part { feature, number }, bounds })
      }
    }
  }

  var entries = List<Entry>()
  for feature, parts in features {
    for number, bounds in parts {
      entries.push(Entry { part: Part { feature, number }, bounds })
    }
  }

  entries
}

// Returns each part whose bounds meet the area.
pub fn Index.parts_in(self, area: Bounds) -> List<Part> {
  claim every part: Part {
    if @finds(area, part) { result.has(part) }
  }

  var found = List<Part>()
  @root.search(area, edit found)
  found
}

// Returns the first of those parts that's wanted, without looking at the rest.
pub fn Index.first_in(self, area: Bounds, is_wanted: pure fn(Part) -> Bool) -> Part? {
  claim if result is some(part) { is_wanted(part) }

  @root.first_in(area, is_wanted)
}

// Sorts the entries into columns and each column from the top down, which makes the leaves about
// square.
fn sort_into_tiles(edit entries: [Entry]) {
  claim is_permutation(entries, old entries)

  column_size = ((entries.size / leaf_size).isqrt() + 1) * leaf_size
  entries.sort_by(entry => entry.bounds.left)
  for start in 0..entries.size by column_size {
    entries[start..min(start + column_size, entries.size)].sort_by(entry => entry.bounds.top)
  }
}

fn Tree.new(entries: [Entry]) -> Tree {
  claim every entry in entries {
    every area: Bounds {
      if entry.bounds.meets(area) { result.finds(area, entry.part) }
    }
  }

  if entries.size <= leaf_size {
    return Tree { bounds: bounds_of_all(entries), contents: :leaf(entries) }
  }

  first = Tree.new(entries[..entries.size / 2])
  second = Tree.new(entries[entries.size / 2..])
  Tree { bounds: first.bounds.union(second.bounds), contents: :fork(first, second) }
}

fn bounds_of_all(entries: [Entry]) -> Bounds {
  claim every entry in entries {
    every area: Bounds {
      if entry.bounds.meets(area) { result.meets(area) }
    }
  }

  var all = nowhere
  for entry in entries { all = all.union(entry.bounds) }
  all
}

fn Tree.search(self, area: Bounds, edit found: List<Part>) {
  claim every part: Part {
    if (old found).has(part) or @finds(area, part) { found.has(part) }
  }

  if not @bounds.meets(area) { return }
  match @contents {
    :leaf(entries) => {
      for entry in entries {
        if entry.bounds.meets(area) { found.push(entry.part) }
      }
    }
    :fork(first, second) => {
      first.search(area, edit found)
      second.search(area, edit found)
    }
  }
}

fn Tree.first_in(self, area: Bounds, is_wanted: pure fn(Part) -> Bool) -> Part? {
  claim if result is some(part) { is_wanted(part) }

  if not @bounds.meets(area) { return none }
  match @contents {
    :leaf(entries) => entries.first_where(it => it.bounds.meets(area) and is_wanted(it.part))?.part
    :fork(first, second) => first.first_in(area, is_wanted) else second.first_in(area, is_wanted)
  }
}
