// Tests a rectangle against a polygon without going over all of its sides.

import ./geometry { Bounds, Point, Rect, bounds_of, sides_of }
import ./pieces { Piece }

// A shore of 50,000 corners then has about 400 pieces, of which a test looks inside a few.
const sides_in_a_piece = 128

pub type Outline { pub readonly corners: [Point], bounds: Bounds, sides: List<Piece> }
  claim identical(@bounds, bounds_of(@corners))
  claim identical(pieces.joined(@sides), sides_of(@corners))

pub fn Outline.new(corners: [Point]) -> Outline {
  claim identical(result.corners, corners)

  sides = pieces.cut(sides_of(corners), sides_in_a_piece)
  Outline { corners, bounds: bounds_of(corners), sides }
}

pub fn Outline.touches(self, rect: Rect) -> Bool {
  claim result == rect.touches_polygon(@corners)

  @bounds.meets(rect.bounds)
    and rect.touches_polygon_with(pieces.strokes_in(@sides, rect.bounds.rightward()))
}
