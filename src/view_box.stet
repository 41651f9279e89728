// The part of the plane that an SVG shows.
import ./drawn { DrawnStroke, cubic_of }
import ./page { Page }

pub data ViewBox { x: Extent, y: Extent }
pub data Extent { start: F64, size: F64 }

// Returns the smallest box around the pieces' points, grown by the line's width on each side.
pub fn around(strokes: [DrawnStroke], width: F64) -> ViewBox {
  // A curve lies within its points' hull, so this leaves room for its ink too.
  claim every stroke in strokes {
    every piece in stroke.pieces {
      every point in piece.points {
        result.x.has_room(point[0], width) and result.y.has_room(point[1], width)
      }
    }
  }

  points = strokes.flat_map(stroke => stroke.pieces.flat_map(piece => copy piece.points[..]))
  ViewBox {
    x: extent(points.map(point => point[0]), width),
    y: extent(points.map(point => point[1]), width),
  }
}

// Returns the page. But any edge that would cut off ink or a handle is where it would be with no
// page, since a sample may be right on the edge, and a handle may be past it.
pub fn for_page(page: Page, strokes: [DrawnStroke], width: F64) -> ViewBox {
  curves = strokes.flat_map(stroke => stroke.pieces.map(cubic_of))
  handles = curves.flat_map(curve => [curve.start_handle, curve.end_handle])
  inked = curves.flat_map(curve => curve.extremes())
  ViewBox {
    x: page_extent(page.width, handles.map(point => point.x), inked.map(point => point.x), width),
    y: page_extent(page.height, handles.map(point => point.y), inked.map(point => point.y), width),
  }
}

// Whether a dot of ink fits here. The comparisons are strict, so they're true before rounding too.
fn Extent.has_room(self, at: F64, width: F64) -> Bool {
  @start < at - width / 2.0 and at + width / 2.0 < @start + @size
}

fn extent(coordinates: [F64], width: F64) -> Extent {
  claim every at in coordinates { result.has_room(at, width) }

  (some(low), some(high)) =
    (coordinates.min(), coordinates.max()) else panic("every drawing has a piece")

  // A width that's too fine for the samples is refused, but a control point can be so much farther
  // out than they are that rounding swallows the margin.
  var margin = width
  while margin.is_finite() {
    start = low - margin
    grown = Extent { start, size: high + margin - start }
    if coordinates.all(at => grown.has_room(at, width)) { return grown }
    margin *= 2.0
  }

  panic("a fit's points are finite")
}

fn page_extent(size: F64, handles: [F64], inked: [F64], width: F64) -> Extent {
  spills_below = handles.any(at => at < 0.0) or inked.any(at => at - width / 2.0 < 0.0)
  spills_above = handles.any(at => at > size) or inked.any(at => at + width / 2.0 > size)

  cropped = extent(handles + inked, width)
  start = if spills_below { cropped.start } else { 0.0 }
  end = if spills_above { cropped.start + cropped.size } else { size }

  // Rounding may leave the far edge a last digit short.
  var shown = Extent { start, size: end - start }
  while shown.start + shown.size < end { shown.size = shown.size.nextafter(F64.infinity()) }
  shown
}
