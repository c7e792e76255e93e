// What's drawn on the map besides its names, and where that forbids a name to go.

import ./geometry { Bounds, Rect, Stroke }
import ./index { Index, Part }
import ./outline { Outline }
import ./sheet { Feature, Sheet }

// What's wrong with a place, whatever the other names do.
pub type Obstacle =
  // The name would run over the edge of the frame.
  | edge
  // It would touch the area at this position in `keep_clear`.
  | clear_area(Size)
  // It could be read as the name of the feature at this position in `features`.
  | neighbor(Size)
  // It would run into its own symbol or line, as at a switchback, or is so tiny that rounding would
  // part the two.
  | own_feature

pub type Scene {
  pub readonly sheet: read Sheet,
  strokes: List<List<Stroke>>,
  stroke_index: Index,
  outlines: List<Outline>,
  area_index: Index,
}
  claim @strokes.size == @sheet.features.size
  claim every feature, ink in @strokes { identical(ink, @sheet.features[feature].shape.strokes()) }
  claim every feature, ink in @strokes {
    every number, stroke in ink {
      every area: Bounds {
        if stroke.bounds().meets(area) { @stroke_index.finds(area, Part { feature, number }) }
      }
    }
  }
  claim @outlines.size == @sheet.keep_clear.size
  claim every at, outline in @outlines { identical(outline.corners, @sheet.keep_clear[at].outline) }
  claim every feature, clear in @sheet.keep_clear {
    every area: Bounds {
      if geometry.bounds_of(clear.outline).meets(area) {
        @area_index.finds(area, Part { feature, number: 0 })
      }
    }
  }

pub fn Scene.new(sheet: Sheet) -> Scene {
  claim identical(result.sheet, sheet)

  strokes = sheet.features.map(feature => feature.shape.strokes())
  stroke_index = Index.new(strokes.map(ink => ink.map(stroke => stroke.bounds())))
  outlines = sheet.keep_clear.map(area => Outline.new(area.outline))
  area_index = Index.new(sheet.keep_clear.map(area => [geometry.bounds_of(area.outline)]))
  Scene { sheet, strokes, stroke_index, outlines, area_index }
}

// A name that stands `gap` from its own feature could be mistaken for that of any other this close.
// Twice the gap isn't enough when the gap is small, since the eye measures by the size of the text.
fn doubtful_distance(rect: Rect, gap: F64) -> F64 { 2.0 * gap + rect.half_height }

// A peak's name looks like a trail's once a trail runs along more than this share of it.
const max_share_flanked = 0.5

// Whether a rectangle is inside the frame, and off each area to keep clear.
pub spec fn is_in_the_clear(sheet: Sheet, rect: Rect) -> Bool {
  sheet.frame.covers(rect.bounds)
    and every area in sheet.keep_clear { not rect.touches_polygon(area.outline) }
}

// Whether a feature's name is more than `distance` from every other summit, and if it's a trail's
// name, from every other trail too.
pub spec fn is_apart(features: [Feature], named: Size, rect: Rect, distance: F64) -> Bool {
  require named < features.size

  every at, other in features {
    if at != named and (other.shape is :peak(_) or features[named].shape is :trail(_)) {
      every stroke in other.shape.strokes() { not rect.is_near(stroke, distance) }
    }
  }
}

// Whether a rectangle comes within `distance` of a feature's symbol or line.
pub spec fn comes_within(rect: Rect, feature: Feature, distance: F64) -> Bool {
  any stroke in feature.shape.strokes() { rect.is_near(stroke, distance) }
}

// Whether trails run through a rectangle, or within `gap` of it, for over half its width.
pub spec fn Scene.lies_along_trails(self, rect: Rect, gap: F64) -> Bool {
  rect.share_flanked(@trail_ink_near(rect, gap), gap) > 0.5
}

// Whether an obstacle is really there, for a name in a rectangle that stands `gap` from its
// feature.
pub spec fn Scene.is_obstacle(self, named: Size, rect: Rect, gap: F64, obstacle: Obstacle) -> Bool {
  require named < @sheet.features.size

  match obstacle {
    :edge => not @sheet.frame.covers(rect.bounds)
    :clear_area(at) =>
      at < @sheet.keep_clear.size and rect.touches_polygon(@sheet.keep_clear[at].outline)
    :neighbor(at) => is_rival_within(@sheet.features, named, at, rect, 2.0 * gap + rect.half_height)
      or (@sheet.features[named].shape is :peak(_)
        and is_trail_within(@sheet.features, at, rect, gap)
        and @lies_along_trails(rect, gap))
    :own_feature => comes_within(rect, @sheet.features[named], gap / 2.0)
  }
}

// Whether another feature is this near a name, and is a summit or else a trail like the name's own.
pub spec fn is_rival_within(
  features: [Feature],
  named: Size,
  other: Size,
  rect: Rect,
  distance: F64,
) -> Bool {
  require named < features.size

  other < features.size
    and other != named
    and (features[other].shape is :peak(_) or features[named].shape is :trail(_))
    and comes_within(rect, features[other], distance)
}

spec fn is_trail_within(features: [Feature], at: Size, rect: Rect, distance: F64) -> Bool {
  at < features.size
    and features[at].shape is :trail(_)
    and comes_within(rect, features[at], distance)
}

// Returns all that's wrong with drawing a feature's name in a rectangle that stands `gap` from it.
pub fn Scene.obstacles(self, feature: Size, rect: Rect, gap: F64) -> List<Obstacle> {
  require feature < @sheet.features.size

  claim every obstacle: Obstacle {
    result.has(obstacle) == @is_obstacle(feature, rect, gap, obstacle)
  }

  claim if result.is_empty() { is_in_the_clear(@sheet, rect) }
  claim if result.is_empty() {
    is_apart(@sheet.features, feature, rect, 2.0 * gap + rect.half_height)
      and not comes_within(rect, @sheet.features[feature], gap / 2.0)
      and not (@sheet.features[feature].shape is :peak(_) and @lies_along_trails(rect, gap))
  }

  var found = List<Obstacle>()
  if not @sheet.frame.covers(rect.bounds) { found.push(:edge) }
  found.append(@areas_under(rect))
  found.append(@rivals_near(feature, rect, doubtful_distance(rect, gap)))
  if @is_peak(feature) { found.append(@trails_along(rect, gap)) }
  if @is_within(feature, rect, gap / 2.0) { found.push(:own_feature) }
  found
}

fn Scene.areas_under(self, rect: Rect) -> List<Obstacle> {
  claim every at, area in @sheet.keep_clear {
    if rect.touches_polygon(area.outline) { result.has(:clear_area(at)) }
  }

  claim every obstacle in result {
    obstacle is :clear_area(at)
      and at < @sheet.keep_clear.size
      and rect.touches_polygon(@sheet.keep_clear[at].outline)
  }

  nearby = @area_index.parts_in(rect.bounds)
  prove every at, area in @sheet.keep_clear {
    if rect.touches_polygon(area.outline) { nearby.has(Part { feature: at, number: 0 }) }
  }

  var found = List<Obstacle>()
  for next, part in nearby {
    invariant every at, area in @sheet.keep_clear {
      if nearby[..next].has(Part { feature: at, number: 0 })
          and rect.touches_polygon(area.outline) {
        found.has(:clear_area(at))
      }
    }

    if @outlines[part.feature].touches(rect) { found.push(:clear_area(part.feature)) }
  }

  found
}

// Returns the trails that would make a peak's name look like theirs.
fn Scene.trails_along(self, rect: Rect, gap: F64) -> List<Obstacle> {
  claim every obstacle: Obstacle {
    result.has(obstacle)
      == (obstacle is :neighbor(at)
        and is_trail_within(@sheet.features, at, rect, gap)
        and @lies_along_trails(rect, gap))
  }

  claim if result.is_empty() { not @lies_along_trails(rect, gap) }

  share = rect.share_flanked(@trail_ink_near(rect, gap), gap)
  if share > max_share_flanked { as_neighbors(@trails_near(rect, gap)) } else { [] }
}

fn as_neighbors(parts: [Part]) -> List<Obstacle> {
  claim every part in parts { result.has(:neighbor(part.feature)) }
  claim every obstacle in result {
    any part in parts { obstacle == :neighbor(part.feature) }
  }

  var neighbors = List<Obstacle>()
  for part in parts { neighbors.push_unique(:neighbor(part.feature)) }
  neighbors
}

// Returns the cost of what lies around a spot that has no obstacle. A name is clearer with no other
// summit or trail anywhere near it, and is hard to read with a trail through it.
pub fn Scene.clutter(self, feature: Size, rect: Rect) -> F64 {
  distance = doubtful_distance(rect, @sheet.gap)
  var cost = 0.0
  if not @rivals_near(feature, rect, 2.0 * distance).is_empty() { cost += 0.4 }

  if @is_peak(feature) {
    trails = @trail_ink_near(rect, distance)
    cost += 0.6 * rect.share_flanked(trails, distance)
    if trails.any(stroke => rect.is_near(stroke, 0.0)) { cost += 1.5 }
  }

  cost
}

// Returns the features within `distance` of a name that it has to keep away from.
pub fn Scene.rivals_near(self, feature: Size, rect: Rect, distance: F64) -> List<Obstacle> {
  require feature < @sheet.features.size

  claim every obstacle: Obstacle {
    result.has(obstacle)
      == (obstacle is :neighbor(at)
        and is_rival_within(@sheet.features, feature, at, rect, distance))
  }

  claim if result.is_empty() { is_apart(@sheet.features, feature, rect, distance) }

  as_neighbors(@strokes_near(rect, distance).filter(part => @are_rivals(feature, part.feature)))
}

// Whether a feature's name has to keep its distance from another feature. A peak's name may cross a
// trail, or a summit where several trails meet could never be named.
fn Scene.are_rivals(self, named: Size, other: Size) -> Bool {
  other != named and (@is_peak(other) or not @is_peak(named))
}

// Returns how far a rectangle is from a feature's ink, or none for a trail that has no line.
pub fn Scene.distance(self, feature: Size, rect: Rect) -> F64? {
  require feature < @sheet.features.size

  spec ink = @sheet.features[feature].shape.strokes()
  claim (result is none) == ink.is_empty()
  claim if result is some(least) {
    (any stroke in ink { identical(least, rect.distance_to(stroke)) })
      and every stroke in ink { not (rect.distance_to(stroke) < least) }
  }

  @strokes[feature].map(stroke => rect.distance_to(stroke)).min()
}

// Whether a rectangle comes within `distance` of this feature's ink.
pub fn Scene.is_within(self, feature: Size, rect: Rect, distance: F64) -> Bool {
  require feature < @sheet.features.size

  claim result == comes_within(rect, @sheet.features[feature], distance)

  @strokes_near(rect, distance).any(part => part.feature == feature)
}

fn Scene.strokes_near(self, rect: Rect, distance: F64) -> List<Part> {
  claim every feature, ink in @strokes {
    every number, stroke in ink {
      if rect.is_near(stroke, distance) { result.has(Part { feature, number }) }
    }
  }

  claim every part in result {
    part.feature < @strokes.size
      and part.number < @strokes[part.feature].size
      and rect.is_near(@strokes[part.feature][part.number], distance)
  }

  @stroke_index.parts_in(rect.bounds.grown(distance))
    .filter(part => rect.is_near(@stroke(part), distance))
}

fn Scene.trails_near(self, rect: Rect, distance: F64) -> List<Part> {
  @strokes_near(rect, distance).filter(part => not @is_peak(part.feature))
}

// Returns the strokes of trails that are within `distance` of a rectangle, and no others.
fn Scene.trail_ink_near(self, rect: Rect, distance: F64) -> List<Stroke> {
  claim every feature in @sheet.features {
    every stroke in feature.shape.strokes() {
      if feature.shape is :trail(_) and rect.is_near(stroke, distance) {
        any found in result { identical(found, stroke) }
      }
    }
  }

  claim every found in result {
    rect.is_near(found, distance) and any feature in @sheet.features {
      feature.shape is :trail(_)
        and any stroke in feature.shape.strokes() { identical(found, stroke) }
    }
  }

  @trails_near(rect, distance).map(part => @stroke(part))
}

fn Scene.is_peak(self, feature: Size) -> Bool { @sheet.features[feature].shape is :peak(_) }

fn Scene.stroke(self, part: Part) -> Stroke { @strokes[part.feature][part.number] }
