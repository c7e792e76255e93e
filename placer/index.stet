// Finds the parts of a map that lie in an area, without looking at each of them.

import ./geometry { Bounds, nowhere }

// One of a feature's numbered parts, such as a segment of its line or a spot for its name.
pub data Part { feature: Size, number: Size }

data Entry { part: Part, bounds: Bounds }

const block_size = 64

// The entries are sorted so that each block of them lies close together. A search skips the blocks
// whose bounds it doesn't meet.
pub type Index { entries: List<Entry>, blocks: List<Bounds> }

// Takes the bounds of each part of each feature.
pub fn Index.new(features: [List<Bounds>]) -> Index {
  var entries = List<Entry>()
  for feature, parts in features {
    for number, bounds in parts {
      entries.push(Entry { part: Part { feature, number }, bounds })
    }
  }

  sort_into_tiles(edit entries)
  Index { entries, blocks: entries.chunks(block_size).map(bounds_of_all) }
}

// Sorts the entries into columns and each column from the top down, which makes the blocks about
// square.
fn sort_into_tiles(edit entries: [Entry]) {
  column_size = ((entries.size / block_size).isqrt() + 1) * block_size
  entries.sort_by(entry => entry.bounds.left)
  for start in 0..entries.size by column_size {
    entries[start..min(start + column_size, entries.size)].sort_by(entry => entry.bounds.top)
  }
}

fn bounds_of_all(entries: [Entry]) -> Bounds {
  var all = nowhere
  for entry in entries { all = all.union(entry.bounds) }
  all
}

// Returns each part whose bounds meet the area.
pub fn Index.parts_in(self, area: Bounds) -> List<Part> {
  var found = List<Part>()
  for at, block in @blocks {
    if not block.meets(area) { continue }
    for entry in @entries[at * block_size..min((at + 1) * block_size, @entries.size)] {
      if entry.bounds.meets(area) { found.push(entry.part) }
    }
  }

  found
}
