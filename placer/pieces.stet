// Cuts a line into pieces, so that a search can pass over many of its strokes at once.

import ./geometry { Bounds, Rect, Stroke, nowhere }

// Some strokes that follow one another, with bounds around them all.
pub type Piece { pub readonly strokes: List<Stroke>, pub readonly bounds: Bounds }
  claim every stroke in @strokes {
    every area: Bounds {
      if stroke.bounds().meets(area) { @bounds.meets(area) }
    }
  }

fn Piece.new(strokes: [Stroke]) -> Piece {
  claim identical(result.strokes, strokes)

  var bounds = nowhere
  for stroke in strokes { bounds = bounds.union(stroke.bounds()) }
  Piece { strokes, bounds }
}

pub fn Piece.is_near(self, rect: Rect, distance: F64) -> Bool {
  @strokes.any(stroke => rect.is_near(stroke, distance))
}

pub spec fn is_among(stroke: Stroke, strokes: [Stroke]) -> Bool {
  any other in strokes { identical(other, stroke) }
}

// Whether each of these strokes is in a piece, and the pieces have no others.
pub spec fn hold_just(pieces: [Piece], strokes: [Stroke]) -> Bool {
  (every stroke in strokes {
    any piece in pieces { is_among(stroke, piece.strokes) }
  })
    and every piece in pieces {
      every stroke in piece.strokes { is_among(stroke, strokes) }
    }
}

pub spec fn joined(pieces: [Piece]) -> [Stroke] { pieces.flat_map(piece => piece.strokes) }

// Returns pieces of `size` strokes. The last may have fewer.
pub fn cut(strokes: [Stroke], size: Size) -> List<Piece> {
  require size > 0

  claim identical(joined(result), strokes)
  claim hold_just(result, strokes)

  var pieces = List<Piece>(), start = 0
  while start < strokes.size {
    end = min(start + size, strokes.size)
    pieces.push(Piece.new(strokes[start..end]))
    start = end
  }

  pieces
}

// Returns the strokes whose bounds meet an area, in order.
pub fn strokes_in(pieces: [Piece], area: Bounds) -> List<Stroke> {
  claim identical(result, joined(pieces).filter(stroke => stroke.bounds().meets(area)))

  var found = List<Stroke>()
  for at, piece in pieces {
    invariant identical(found, joined(pieces[..at]).filter(stroke => stroke.bounds().meets(area)))

    if piece.bounds.meets(area) {
      found.append(piece.strokes.filter(stroke => stroke.bounds().meets(area)))
    }
  }

  found
}
