// What's drawn on the map besides its names, and where that forbids a name to go.

import ./geometry { Rect }
import ./index { Index }
import ./sheet { Sheet }

// What's wrong with a place, whatever the other names do.
pub type Obstacle =
  // The name would run over the edge of the frame.
  | edge
  // It would touch the area at this position in `keep_clear`.
  | clear_area(Size)

pub type Scene { pub readonly sheet: read Sheet, areas: Index }

pub fn Scene.new(sheet: Sheet) -> Scene {
  Scene {
    sheet,
    areas: Index.new(sheet.keep_clear.map(area => [geometry.bounds_of(area.outline)])),
  }
}

// Returns all that's wrong with drawing a name in this rectangle.
pub fn Scene.obstacles(self, rect: Rect) -> List<Obstacle> {
  var found = List<Obstacle>()
  if not @sheet.frame.covers(rect.bounds) { found.push(:edge) }
  for part in @areas.parts_in(rect.bounds) {
    if rect.touches_polygon(@sheet.keep_clear[part.feature].outline) {
      found.push(:clear_area(part.feature))
    }
  }

  found
}
