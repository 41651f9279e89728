// A stroke as it's written out: its name, curves and pressure, and not how they were found.
import json { Json }
import ./curve { Cubic }
import ./drawing { FittedStroke }
import ./fit { Fit }
import ./name { Name }
import ./pressure { Reading }
import ./smooth { is_smooth_join }
import ./stroke { Point }

// Numbers are written in full, since rounding could move an end or take a sample out of tolerance.
pub data WrittenStroke is Json { name: Name?, pieces: List<WrittenPiece>, pressure: List<Reading> }

// `points` are the start, its handle, the end's handle and the end. Unless a piece ends in a
// corner, the next one leaves in the direction that it arrived.
pub data WrittenPiece { points: [[F64; 2]; 4], ends_in_corner: Bool }

// Whether a stroke has exactly its fit's name, curves and stops, and marks each join that isn't
// smooth. A paint program may tie the two handles together at any that isn't marked.
pub spec fn is_written_from(stroke: WrittenStroke, fitted: FittedStroke) -> Bool {
  (pieces, fit) = (stroke.pieces, fitted.refit.fit)
  stroke.name == fitted.name
    and identical(stroke.pressure, fitted.track)
    and pieces.size == fit.pieces.size
    and (every k, piece in pieces { identical(cubic_of(piece), fit.pieces[k].curve) })
    and every k in 1..pieces.size {
      pieces[k - 1].ends_in_corner or is_smooth_join(cubic_of(pieces[k - 1]), cubic_of(pieces[k]))
    }
}

pub fn stroke_of(fitted: FittedStroke) -> WrittenStroke {
  claim is_written_from(result, fitted)

  fit = fitted.refit.fit
  WrittenStroke {
    name: fitted.name,
    pieces: List.filled_by(fit.pieces.size, index => piece_of(fit, index)),
    pressure: fitted.track,
  }
}

pub fn cubic_of(piece: WrittenPiece) -> Cubic {
  points = piece.points
  Cubic {
    start: Point { x: points[0][0], y: points[0][1] },
    start_handle: Point { x: points[1][0], y: points[1][1] },
    end_handle: Point { x: points[2][0], y: points[2][1] },
    end: Point { x: points[3][0], y: points[3][1] },
  }
}

fn piece_of(fit: Fit, index: Size) -> WrittenPiece {
  curve = fit.pieces[index].curve
  WrittenPiece {
    points: [pair(curve.start), pair(curve.start_handle), pair(curve.end_handle), pair(curve.end)],
    ends_in_corner: fit.ends_in_corner(index),
  }
}

fn pair(point: Point) -> [F64; 2] { [point.x, point.y] }
