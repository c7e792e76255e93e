// What's drawn on the map besides its names, and where that forbids a name to go.

import ./geometry { Bounds, Rect, Stroke }
import ./index { Index, Part }
import ./outline { Outline }
import ./pieces { Piece, is_among }
import ./sheet { Feature, Sheet }

// What's wrong with a place, or with the leader to it, whatever the other names do.
pub type Obstacle =
  // The name would run over the edge of the frame.
  | edge
  // It would touch the area at this position in `keep_clear`.
  | clear_area(Size)
  // It could be read as the name of the feature at this position in `features`.
  | neighbor(Size)
  // It would run into its own symbol or line, as at a switchback, or is so tiny that rounding would
  // part the two.
  | own_feature

// The index holds pieces of trails, since a surveyed one has hundreds of strokes beside one name.
const strokes_in_a_piece = 16

pub type Scene {
  pub readonly sheet: read Sheet,
  ink: List<List<Piece>>,
  ink_index: Index,
  outlines: List<Outline>,
  area_index: Index,
}
  claim @ink.size == @sheet.features.size
  claim every feature, line in @ink {
    pieces.hold_just(line, @sheet.features[feature].shape.strokes())
  }
  claim every feature, line in @ink {
    every number, piece in line {
      every area: Bounds {
        if piece.bounds.meets(area) { @ink_index.finds(area, Part { feature, number }) }
      }
    }
  }
  claim @outlines.size == @sheet.keep_clear.size
  claim every at, outline in @outlines { identical(outline.corners, @sheet.keep_clear[at].outline) }
  claim every feature, clear in @sheet.keep_clear {
    every area: Bounds {
      if geometry.bounds_of(clear.outline).meets(area) {
        @area_index.finds(area, Part { feature, number: 0 })
      }
    }
  }

pub fn Scene.new(sheet: Sheet) -> Scene {
  claim identical(result.sheet, sheet)

  ink = sheet.features.map(feature => pieces.cut(feature.shape.strokes(), strokes_in_a_piece))
  ink_index = Index.new(ink.map(line => line.map(piece => piece.bounds)))
  outlines = sheet.keep_clear.map(area => Outline.new(area.outline))
  area_index = Index.new(sheet.keep_clear.map(area => [geometry.bounds_of(area.outline)]))
  Scene { sheet, ink, ink_index, outlines, area_index }
}

// A name that stands `gap` from its own feature could be mistaken for that of any other this close.
// Twice the gap isn't enough when the gap is small, since the eye measures by the size of the text.
pub fn doubtful_distance(rect: Rect, gap: F64) -> F64 { 2.0 * gap + rect.half_height }

// A peak's name looks like a trail's, and a leader is hidden or looks like a path, once trails run
// along more than this share of it.
const max_share_along = 0.5

// Whether a rectangle is inside the frame, and off each area to keep clear.
pub spec fn is_in_the_clear(sheet: Sheet, rect: Rect) -> Bool {
  sheet.frame.covers(rect.bounds)
    and every area in sheet.keep_clear { not rect.touches_polygon(area.outline) }
}

// Whether a feature's name is more than `distance` from every other summit, and if it's a trail's
// name, from every other trail too.
pub spec fn is_apart(features: [Feature], named: Size, rect: Rect, distance: F64) -> Bool {
  require named < features.size

  every at, other in features {
    if at != named and (other.shape is :peak(_) or features[named].shape is :trail(_)) {
      every stroke in other.shape.strokes() { not rect.is_near(stroke, distance) }
    }
  }
}

// Whether a rectangle comes within `distance` of a feature's symbol or line.
pub spec fn comes_within(rect: Rect, feature: Feature, distance: F64) -> Bool {
  any stroke in feature.shape.strokes() { rect.is_near(stroke, distance) }
}

// Whether trails' ink is on a rectangle, or within `gap` of it, for over half its width.
pub spec fn Scene.lies_along_trails(self, rect: Rect, gap: F64) -> Bool {
  rect.share_near(@trail_ink_near(rect, gap), gap) > 0.5
}

// Whether an obstacle is really there, for a name in a rectangle that stands `gap` from its
// feature.
pub spec fn Scene.is_obstacle(self, named: Size, rect: Rect, gap: F64, obstacle: Obstacle) -> Bool {
  require named < @sheet.features.size

  match obstacle {
    :edge => not @sheet.frame.covers(rect.bounds)
    :clear_area(at) =>
      at < @sheet.keep_clear.size and rect.touches_polygon(@sheet.keep_clear[at].outline)
    :neighbor(at) => is_rival_within(@sheet.features, named, at, rect, 2.0 * gap + rect.half_height)
      or (@sheet.features[named].shape is :peak(_)
        and is_trail_within(@sheet.features, at, rect, gap)
        and @lies_along_trails(rect, gap))
    :own_feature => comes_within(rect, @sheet.features[named], gap / 2.0)
  }
}

// Whether another feature is this near a name, and is a summit or else a trail like the name's own.
pub spec fn is_rival_within(
  features: [Feature],
  named: Size,
  other: Size,
  rect: Rect,
  distance: F64,
) -> Bool {
  require named < features.size

  other < features.size
    and other != named
    and (features[other].shape is :peak(_) or features[named].shape is :trail(_))
    and comes_within(rect, features[other], distance)
}

spec fn is_trail_within(features: [Feature], at: Size, rect: Rect, distance: F64) -> Bool {
  at < features.size
    and features[at].shape is :trail(_)
    and comes_within(rect, features[at], distance)
}

// Returns all that's wrong with drawing a feature's name in a rectangle that stands `gap` from it.
pub fn Scene.obstacles(self, feature: Size, rect: Rect, gap: F64) -> List<Obstacle> {
  require feature < @sheet.features.size

  claim every obstacle: Obstacle {
    result.has(obstacle) == @is_obstacle(feature, rect, gap, obstacle)
  }

  claim if result.is_empty() { is_in_the_clear(@sheet, rect) }
  claim if result.is_empty() {
    is_apart(@sheet.features, feature, rect, 2.0 * gap + rect.half_height)
      and not comes_within(rect, @sheet.features[feature], gap / 2.0)
      and not (@sheet.features[feature].shape is :peak(_) and @lies_along_trails(rect, gap))
  }

  var found = List<Obstacle>()
  if not @sheet.frame.covers(rect.bounds) { found.push(:edge) }
  found.append(@areas_under(rect))
  found.append(@rivals_near(feature, rect, doubtful_distance(rect, gap)))
  if @is_peak(feature) { found.append(@trails_along(rect, gap)) }
  if @is_within(feature, rect, gap / 2.0) { found.push(:own_feature) }
  found
}

pub fn Scene.areas_under(self, rect: Rect) -> List<Obstacle> {
  claim every at, area in @sheet.keep_clear {
    if rect.touches_polygon(area.outline) { result.has(:clear_area(at)) }
  }

  claim every obstacle in result {
    obstacle is :clear_area(at)
      and at < @sheet.keep_clear.size
      and rect.touches_polygon(@sheet.keep_clear[at].outline)
  }

  nearby = @area_index.parts_in(rect.bounds)
  prove every at, area in @sheet.keep_clear {
    if rect.touches_polygon(area.outline) { nearby.has(Part { feature: at, number: 0 }) }
  }

  var found = List<Obstacle>()
  for part in nearby {
    if @outlines[part.feature].touches(rect) { found.push(:clear_area(part.feature)) }
  }

  found
}

// Returns the trails that run along a peak's name or a leader, if they do so for too much of it.
pub fn Scene.trails_along(self, rect: Rect, gap: F64) -> List<Obstacle> {
  claim every obstacle: Obstacle {
    result.has(obstacle)
      == (obstacle is :neighbor(at)
        and is_trail_within(@sheet.features, at, rect, gap)
        and @lies_along_trails(rect, gap))
  }

  claim if result.is_empty() { not @lies_along_trails(rect, gap) }

  share = rect.share_near(@trail_ink_near(rect, gap), gap)
  if not (share > max_share_along) { return [] }
  @trails_near(rect, gap)
}

// Whether a line is within the gap of trails for over half its length.
pub spec fn Scene.follows_trails(self, line: Rect) -> Bool {
  line.share_near(@trail_ink_near(line, @sheet.gap), @sheet.gap) > 0.5
}

// Whether it is, and this is one of the trails.
pub spec fn Scene.is_followed(self, trail: Size, line: Rect) -> Bool {
  is_trail_within(@sheet.features, trail, line, @sheet.gap) and @follows_trails(line)
}

fn Scene.trails_near(self, rect: Rect, distance: F64) -> List<Obstacle> {
  claim every obstacle: Obstacle {
    result.has(obstacle)
      == (obstacle is :neighbor(at) and is_trail_within(@sheet.features, at, rect, distance))
  }

  claim if result.is_empty() { @trail_ink_near(rect, distance).is_empty() }

  @features_near(rect, distance).filter(at => not @is_peak(at)).map(at => Obstacle.neighbor(at))
}

pub fn Scene.has_trail_across(self, line: Rect) -> Bool {
  not @trail_ink_near(line, 0.0).is_empty()
}

// Returns the cost of what lies around a spot that has no obstacle. A name is clearer with no other
// summit or trail anywhere near it, and is hard to read with a trail through it.
pub fn Scene.clutter(self, feature: Size, rect: Rect) -> F64 {
  distance = doubtful_distance(rect, @sheet.gap)
  var cost = 0.0
  if not @rivals_near(feature, rect, 2.0 * distance).is_empty() { cost += 0.4 }

  if @is_peak(feature) {
    trails = @trail_ink_near(rect, distance)
    cost += 0.6 * rect.share_near(trails, distance)
    if trails.any(stroke => rect.is_near(stroke, 0.0)) { cost += 1.5 }
  }

  cost
}

// Returns the features within `distance` of a name that it has to keep away from.
pub fn Scene.rivals_near(self, feature: Size, rect: Rect, distance: F64) -> List<Obstacle> {
  require feature < @sheet.features.size

  claim every obstacle: Obstacle {
    result.has(obstacle)
      == (obstacle is :neighbor(at)
        and is_rival_within(@sheet.features, feature, at, rect, distance))
  }

  claim if result.is_empty() { is_apart(@sheet.features, feature, rect, distance) }

  @features_near(rect, distance)
    .filter(other => @are_rivals(feature, other))
    .map(other => Obstacle.neighbor(other))
}

// Returns just one of those, if there are any. On a zoomed-out map there are hundreds.
pub fn Scene.first_rival_near(self, feature: Size, rect: Rect, distance: F64) -> Size? {
  require feature < @sheet.features.size

  claim if result is some(at) {
    is_rival_within(@sheet.features, feature, at, rect, distance)
  }

  // The bounds of a slanted name hold many near misses, so its middle is searched first.
  for area in [Bounds.around(rect.center, distance, distance), rect.bounds.grown(distance)] {
    found = @ink_index.first_in(area, part => @is_rival_near(feature, part, rect, distance))
    if found is some(part) { return part.feature }
  }

  none
}

fn Scene.is_rival_near(self, named: Size, part: Part, rect: Rect, distance: F64) -> Bool {
  require named < @sheet.features.size

  claim if result {
    is_rival_within(@sheet.features, named, part.feature, rect, distance)
  }

  @are_rivals(named, part.feature) and @piece(part).is_near(rect, distance)
}

// A name that a pixel has moved beyond the gap needs as much room from its rivals as a pin there.
pub spec fn Scene.room_once_moved(self, feature: Size, rect: Rect) -> F64 {
  require feature < @sheet.features.size

  2.0 * max(@distance(feature, rect) else 0.0, @sheet.gap) + rect.half_height
}

// Returns the nearer of the rivals in that room. The search widens by steps, and stops once it
// finds some, since with a huge pixel the room is most of the map.
pub fn Scene.rivals_once_moved(self, feature: Size, rect: Rect) -> List<Obstacle> {
  require feature < @sheet.features.size

  spec room = @room_once_moved(feature, rect)
  claim if result.is_empty() { is_apart(@sheet.features, feature, rect, room) }
  claim every obstacle in result {
    obstacle is :neighbor(at) and is_rival_within(@sheet.features, feature, at, rect, room)
  }

  far = doubtful_distance(rect, @gap_at(feature, rect))
  var reach = doubtful_distance(rect, @sheet.gap)
  loop {
    reach = if 2.0 * reach < far < F64.infinity() { 2.0 * reach } else { far }
    found = @rivals_near(feature, rect, reach)
    prove every stroke: Stroke {
      if rect.is_near(stroke, reach) { rect.is_near(stroke, far) }
    } by {
      if reach < far { geometry.is_near_at_longer(rect, stroke, reach, far) }
    }

    if not found.is_empty() or not (reach < far) { return found }
  }
}

// A name that stands farther than the sheet's gap from its feature has that distance as its gap.
pub fn Scene.gap_at(self, feature: Size, rect: Rect) -> F64 {
  require feature < @sheet.features.size

  max(@distance(feature, rect) else 0.0, @sheet.gap)
}

// Whether a feature's name has to keep its distance from another feature. A peak's name may cross a
// trail, or a summit where several trails meet could never be named.
fn Scene.are_rivals(self, named: Size, other: Size) -> Bool {
  other != named and (@is_peak(other) or not @is_peak(named))
}

// Returns how far a rectangle is from a feature's ink, or none for a trail that has no line.
pub fn Scene.distance(self, feature: Size, rect: Rect) -> F64? {
  require feature < @sheet.features.size

  spec ink = @sheet.features[feature].shape.strokes()
  claim (result is none) == ink.is_empty()
  claim if result is some(least) {
    (any stroke in ink { identical(least, rect.distance_to(stroke)) })
      and every stroke in ink { not (rect.distance_to(stroke) < least) }
  }

  @sheet.features[feature].shape.strokes().map(stroke => rect.distance_to(stroke)).min()
}

// Whether a rectangle comes within `distance` of this feature's ink.
pub fn Scene.is_within(self, feature: Size, rect: Rect, distance: F64) -> Bool {
  require feature < @sheet.features.size

  claim result == comes_within(rect, @sheet.features[feature], distance)

  // A summit needs no search, which with a huge pixel would cover the whole map.
  if @is_peak(feature) {
    return @ink[feature].any(piece => piece.is_near(rect, distance))
  }

  @pieces_around(rect, distance)
    .any(part => part.feature == feature and @piece(part).is_near(rect, distance))
}

// Returns each feature that's within `distance` of a rectangle, once.
fn Scene.features_near(self, rect: Rect, distance: F64) -> List<Size> {
  claim every at, feature in @sheet.features {
    if comes_within(rect, feature, distance) { result.has(at) }
  }

  claim every at in result {
    at < @sheet.features.size and comes_within(rect, @sheet.features[at], distance)
  }

  nearby = @pieces_around(rect, distance)
  var found = Set<Size>()
  for next, part in nearby {
    invariant every done in nearby[..next] {
      if done.feature < @ink.size
          and done.number < @ink[done.feature].size
          and @piece(done).is_near(rect, distance) {
        found.has(done.feature)
      }
    }

    invariant every at: Size {
      if found.has(at) {
        at < @ink.size and comes_within(rect, @sheet.features[at], distance)
      }
    }

    if not found.has(part.feature) and @piece(part).is_near(rect, distance) {
      found.add(part.feature)
    }
  }

  found.keys()
}

// Returns the pieces of ink that could be within `distance` of a rectangle.
fn Scene.pieces_around(self, rect: Rect, distance: F64) -> List<Part> {
  claim every at, feature in @sheet.features {
    every stroke in feature.shape.strokes() {
      if rect.is_near(stroke, distance) {
        any number, piece in @ink[at] {
          is_among(stroke, piece.strokes) and result.has(Part { feature: at, number })
        }
      }
    }
  }

  @ink_index.parts_in(rect.bounds.grown(distance))
}

// Returns the strokes of trails that are within `distance` of a rectangle, and no others.
fn Scene.trail_ink_near(self, rect: Rect, distance: F64) -> List<Stroke> {
  claim every feature in @sheet.features {
    every stroke in feature.shape.strokes() {
      if feature.shape is :trail(_) and rect.is_near(stroke, distance) {
        any found in result { identical(found, stroke) }
      }
    }
  }

  claim every found in result {
    rect.is_near(found, distance) and any feature in @sheet.features {
      feature.shape is :trail(_)
        and any stroke in feature.shape.strokes() { identical(found, stroke) }
    }
  }

  nearby = @pieces_around(rect, distance)
  var near = List<Stroke>()
  for next, part in nearby {
    invariant every done in nearby[..next] {
      if done.feature < @ink.size
          and done.number < @ink[done.feature].size
          and not @is_peak(done.feature) {
        every stroke in @piece(done).strokes {
          if rect.is_near(stroke, distance) { is_among(stroke, near) }
        }
      }
    }

    if @is_peak(part.feature) { continue }
    near.append(@piece(part).strokes.filter(stroke => rect.is_near(stroke, distance)))
  }

  near
}

fn Scene.is_peak(self, feature: Size) -> Bool { @sheet.features[feature].shape is :peak(_) }

fn Scene.piece(self, part: Part) -> read Piece { @ink[part.feature][part.number] }
