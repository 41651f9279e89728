// The part of the plane that an SVG shows.
import ./curve { Cubic }
import ./page { Page }
import ./stroke { Point }
import ./written { WrittenStroke, cubic_of }

pub data ViewBox { x: Extent, y: Extent }
pub data Extent { start: F64, size: F64 }

// Returns the smallest box around the pieces' points, grown by the line's width on each side.
pub fn around(strokes: [WrittenStroke], width: F64) -> ViewBox {
  // A curve lies within its points' hull, so this leaves room for its ink too.
  claim every stroke in strokes {
    every piece in stroke.pieces {
      every point in piece.points {
        result.x.has_room(point[0], width) and result.y.has_room(point[1], width)
      }
    }
  }

  points = strokes.flat_map(stroke => stroke.pieces.flat_map(piece => copy piece.points[..]))
  ViewBox {
    x: extent(points.map(point => point[0]), width),
    y: extent(points.map(point => point[1]), width),
  }
}

// Returns the page. But any edge that would cut off ink or a handle is where it would be with no
// page, since a sample may be right on the edge, and a handle may be past it.
pub fn for_page(page: Page, strokes: [WrittenStroke], width: F64) -> ViewBox {
  require width > 0.0

  // Nothing is cut off, whether it's the page, a handle or ink.
  claim result.x.has(0.0) and result.x.has(page.width)
  claim result.y.has(0.0) and result.y.has(page.height)
  claim result.shows_all(strokes, width)

  // A drawing that fits gets exactly its page.
  claim if box_of(page).shows_all(strokes, width) { result == box_of(page) }

  curves = strokes.flat_map(stroke => stroke.pieces.map(cubic_of))
  handles = curves.flat_map(curve => [curve.start_handle, curve.end_handle])
  inked = curves.flat_map(curve => curve.extremes())
  box = ViewBox {
    x: page_extent(page.width, handles.map(point => point.x), inked.map(point => point.x), width),
    y: page_extent(page.height, handles.map(point => point.y), inked.map(point => point.y), width),
  }

  // The box holds both lists, so nothing is cut off.
  proof lists_stand_for(strokes, curves, handles, inked, box, width)

  // If the drawing fits, the page holds both lists, so no edge has moved.
  proof lists_stand_for(strokes, curves, handles, inked, box_of(page), width)
  box
}

// Returns the box for a page, unless it's just the page.
pub fn grown_from(page: Page, strokes: [WrittenStroke], width: F64) -> ViewBox? {
  require width > 0.0

  claim (result is none) == box_of(page).shows_all(strokes, width)

  box = for_page(page, strokes, width)
  is_page = box.x == Extent { start: 0.0, size: page.width }
    and box.y == Extent { start: 0.0, size: page.height }

  if is_page { none } else { box }
}

spec fn ViewBox.shows_all(self, strokes: [WrittenStroke], width: F64) -> Bool {
  every stroke in strokes {
    every piece in stroke.pieces { @shows(cubic_of(piece), width) }
  }
}

spec fn box_of(page: Page) -> ViewBox {
  ViewBox {
    x: Extent { start: 0.0, size: page.width },
    y: Extent { start: 0.0, size: page.height },
  }
}

spec fn ViewBox.shows(self, curve: Cubic, width: F64) -> Bool {
  @x.has(curve.start_handle.x)
    and @y.has(curve.start_handle.y)
    and @x.has(curve.end_handle.x)
    and @y.has(curve.end_handle.y)
    and every point in curve.extremes() {
      @x.has_ink(point.x, width) and @y.has_ink(point.y, width)
    }
}

spec fn Extent.has(self, at: F64) -> Bool { @start <= at <= @start + @size }

spec fn Extent.has_ink(self, at: F64, width: F64) -> Bool {
  @has(at - width / 2.0) and @has(at + width / 2.0)
}

// Whether a dot of ink fits here. The comparisons are strict, so they're true before rounding too.
fn Extent.has_room(self, at: F64, width: F64) -> Bool {
  @start < at - width / 2.0 and at + width / 2.0 < @start + @size
}

fn extent(coordinates: [F64], width: F64) -> Extent {
  claim every at in coordinates { result.has_room(at, width) }

  (some(low), some(high)) =
    (coordinates.min(), coordinates.max()) else panic("every drawing has a piece")

  // A width that's too fine for the samples is refused, but a control point can be so much farther
  // out than they are that rounding swallows the margin.
  var margin = width
  while margin.is_finite() {
    start = low - margin
    grown = Extent { start, size: high + margin - start }
    if coordinates.all(at => grown.has_room(at, width)) { return grown }
    margin *= 2.0
  }

  panic("a fit's points are finite")
}

fn page_extent(size: F64, handles: [F64], inked: [F64], width: F64) -> Extent {
  require size > 0.0, width > 0.0

  claim result.has(0.0) and result.has(size)
  claim every at in handles { result.has(at) }
  claim every at in inked { result.has_ink(at, width) }
  claim {
    page = Extent { start: 0.0, size }
    if (every at in handles { page.has(at) }) and (every at in inked { page.has_ink(at, width) }) {
      result == page
    } else {
      true
    }
  }

  spills_below = handles.any(at => at < 0.0) or inked.any(at => at - width / 2.0 < 0.0)
  spills_above = handles.any(at => at > size) or inked.any(at => at + width / 2.0 > size)

  cropped = extent(handles + inked, width)
  start = if spills_below { cropped.start } else { 0.0 }
  end = if spills_above { cropped.start + cropped.size } else { size }

  // Rounding may leave the far edge a last digit short.
  var shown = Extent { start, size: end - start }
  while shown.start + shown.size < end { shown.size = shown.size.nextafter(F64.infinity()) }
  shown
}

// A box shows all of the strokes just if it holds the points that `for_page` lists for them.
proof fn lists_stand_for(
  strokes: [WrittenStroke],
  curves: [Cubic],
  handles: [Point],
  inked: [Point],
  box: ViewBox,
  width: F64,
) {
  require identical(curves, strokes.flat_map(stroke => stroke.pieces.map(cubic_of)))
  require identical(handles, curves.flat_map(curve => [curve.start_handle, curve.end_handle]))
  require identical(inked, curves.flat_map(curve => curve.extremes()))

  claim box.shows_all(strokes, width) == box.holds(handles, inked, width)

  if box.holds(handles, inked, width) {
    // The lists leave nothing out, so a box that holds them cuts nothing off.
    prove every curve in curves {
      any point in handles { identical(point, curve.start_handle) }
    }

    prove every curve in curves {
      any point in handles { identical(point, curve.end_handle) }
    }

    prove every curve in curves {
      every extreme in curve.extremes() {
        any point in inked { identical(point, extreme) }
      }
    }

    prove every stroke in strokes {
      every piece in stroke.pieces {
        any curve in curves { identical(curve, cubic_of(piece)) }
      }
    }
  }

  if box.shows_all(strokes, width) {
    // The lists add nothing, so they can't move an edge of a page that the drawing fits on.
    prove every curve in curves { box.shows(curve, width) }

    prove every point in inked {
      any curve in curves {
        any extreme in curve.extremes() { identical(point, extreme) }
      }
    }
  }
}

spec fn ViewBox.holds(self, handles: [Point], inked: [Point], width: F64) -> Bool {
  (every point in handles { @x.has(point.x) and @y.has(point.y) })
    and every point in inked { @x.has_ink(point.x, width) and @y.has_ink(point.y, width) }
}
