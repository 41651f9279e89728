// The part of the plane that an SVG shows.
import ./drawn { DrawnStroke }

pub data ViewBox { x: Extent, y: Extent }
pub data Extent { start: F64, size: F64 }

// Returns the smallest box around the pieces' points, grown by the line's width on each side.
pub fn around(strokes: [DrawnStroke], width: F64) -> ViewBox {
  // A curve lies within its points' hull, so this leaves room for its ink too.
  claim every stroke in strokes {
    every piece in stroke.pieces {
      every point in piece.points {
        result.x.has_room(point[0], width) and result.y.has_room(point[1], width)
      }
    }
  }

  points = strokes.flat_map(stroke => stroke.pieces.flat_map(piece => copy piece.points[..]))
  ViewBox {
    x: extent(points.map(point => point[0]), width),
    y: extent(points.map(point => point[1]), width),
  }
}

// Whether a dot of ink fits here. The comparisons are strict, so they're true before rounding too.
fn Extent.has_room(self, at: F64, width: F64) -> Bool {
  @start < at - width / 2.0 and at + width / 2.0 < @start + @size
}

fn extent(coordinates: [F64], width: F64) -> Extent {
  claim every at in coordinates { result.has_room(at, width) }

  (some(low), some(high)) =
    (coordinates.min(), coordinates.max()) else panic("every drawing has a piece")

  // A width that's too fine for the samples is refused, but a control point can be so much farther
  // out than they are that rounding swallows the margin.
  var margin = width
  while margin.is_finite() {
    start = low - margin
    grown = Extent { start, size: high + margin - start }
    if coordinates.all(at => grown.has_room(at, width)) { return grown }
    margin *= 2.0
  }

  panic("a fit's points are finite")
}
