// What's drawn on the map besides its names, and where that forbids a name to go.

import ./geometry { Rect, Stroke }
import ./index { Index, Part }
import ./sheet { Sheet }

// What's wrong with a place, whatever the other names do.
pub type Obstacle =
  // The name would run over the edge of the frame.
  | edge
  // It would touch the area at this position in `keep_clear`.
  | clear_area(Size)
  // It could be read as the name of the feature at this position in `features`.
  | neighbor(Size)
  // It would run into its own symbol or line, as at a switchback.
  | own_feature

pub type Scene {
  pub readonly sheet: read Sheet,
  strokes: List<List<Stroke>>,
  stroke_index: Index,
  area_index: Index,
}

pub fn Scene.new(sheet: Sheet) -> Scene {
  strokes = sheet.features.map(feature => feature.shape.strokes())
  stroke_index = Index.new(strokes.map(ink => ink.map(stroke => stroke.bounds())))
  area_index = Index.new(sheet.keep_clear.map(area => [geometry.bounds_of(area.outline)]))
  Scene { sheet, strokes, stroke_index, area_index }
}

// A name that stands `gap` from its own feature could be mistaken for that of any other this close.
// Twice the gap isn't enough when the gap is small, since the eye measures by the size of the text.
pub fn doubtful_distance(rect: Rect, gap: F64) -> F64 { 2.0 * gap + rect.half_height }

// A peak's name looks like a trail's once a trail runs along more than this share of it.
const max_share_flanked = 0.5

// Returns all that's wrong with drawing a feature's name in a rectangle that stands `gap` from it.
pub fn Scene.obstacles(self, feature: Size, rect: Rect, gap: F64) -> List<Obstacle> {
  var found = List<Obstacle>()
  if not @sheet.frame.covers(rect.bounds) { found.push(:edge) }
  for part in @area_index.parts_in(rect.bounds) {
    if rect.touches_polygon(@sheet.keep_clear[part.feature].outline) {
      found.push(:clear_area(part.feature))
    }
  }

  found.append(@rivals_near(feature, rect, doubtful_distance(rect, gap)))
  if @strokes_near(rect, gap / 2.0).any(part => part.feature == feature) {
    found.push(:own_feature)
  }

  if @is_peak(feature) {
    trails = @trails_near(rect, gap)
    if @share_flanked(rect, trails, gap) > max_share_flanked {
      for part in trails { found.push_unique(:neighbor(part.feature)) }
    }
  }

  found
}

// Returns the cost of what lies around a spot that has no obstacle. A name is clearer with no other
// summit or trail anywhere near it, and is hard to read with a trail through it.
pub fn Scene.clutter(self, feature: Size, rect: Rect) -> F64 {
  distance = doubtful_distance(rect, @sheet.gap)
  var cost = 0.0
  if not @rivals_near(feature, rect, 2.0 * distance).is_empty() { cost += 0.4 }

  if @is_peak(feature) {
    trails = @trails_near(rect, distance)
    cost += 0.6 * @share_flanked(rect, trails, distance)
    if trails.any(part => rect.is_near(@stroke(part), 0.0)) { cost += 1.5 }
  }

  cost
}

// Returns the features within `distance` of a name that it has to keep away from.
pub fn Scene.rivals_near(self, feature: Size, rect: Rect, distance: F64) -> List<Obstacle> {
  var found = List<Obstacle>()
  for part in @strokes_near(rect, distance) {
    if @are_rivals(feature, part.feature) { found.push_unique(:neighbor(part.feature)) }
  }

  found
}

// Whether a feature's name has to keep its distance from another feature. A peak's name may cross a
// trail, or a summit where several trails meet could never be named.
fn Scene.are_rivals(self, named: Size, other: Size) -> Bool {
  other != named and (@is_peak(other) or not @is_peak(named))
}

// Returns how far a rectangle is from a feature's ink.
pub fn Scene.distance(self, feature: Size, rect: Rect) -> F64 {
  @strokes[feature].map(stroke => rect.distance_to(stroke)).min() else F64.infinity()
}

fn Scene.strokes_near(self, rect: Rect, distance: F64) -> List<Part> {
  @stroke_index.parts_in(rect.bounds.grown(distance))
    .filter(part => rect.is_near(@stroke(part), distance))
}

fn Scene.trails_near(self, rect: Rect, distance: F64) -> List<Part> {
  @strokes_near(rect, distance).filter(part => not @is_peak(part.feature))
}

fn Scene.share_flanked(self, rect: Rect, parts: [Part], margin: F64) -> F64 {
  rect.share_flanked(parts.map(part => @stroke(part)), margin)
}

fn Scene.is_peak(self, feature: Size) -> Bool { @sheet.features[feature].shape is :peak(_) }

fn Scene.stroke(self, part: Part) -> Stroke { @strokes[part.feature][part.number] }
