// What the command writes: the curves as JSON, and a report for a person.
import json { Json }
import ./curve { Piece }
import ./fit { Fit }
import ./measure
import ./pressure { Reading }
import ./refit { Refit }
import ./stroke { Point, Samples }

// Numbers are written in full, since rounding could move an end or take a sample out of tolerance.
pub data Drawing is Json { pieces: List<DrawnPiece>, pressure: List<Reading> }

// `points` are the start, its handle, the end's handle and the end. Unless a piece ends in a
// corner, the next one leaves in the direction that it arrived.
pub data DrawnPiece { points: [[F64; 2]; 4], ends_in_corner: Bool }

pub fn curves(refit: Refit, track: [Reading]) -> Text {
  drawing = Drawing {
    pieces: List.filled_by(refit.fit.pieces.size, index => drawn(refit.fit, index)),
    pressure: track,
  }

  json.encode(drawing) + "\n"
}

fn drawn(fit: Fit, index: Size) -> DrawnPiece {
  curve = fit.pieces[index].curve
  DrawnPiece {
    points: [pair(curve.start), pair(curve.start_handle), pair(curve.end_handle), pair(curve.end)],
    ends_in_corner: fit.ends_in_corner(index),
  }
}

fn pair(point: Point) -> [F64; 2] { [point.x, point.y] }

pub fn report(refit: Refit, track: [Reading]) -> Text {
  (samples, pieces) = (refit.fit.samples, refit.fit.pieces)
  verdict = if refit.is_old_valid() { "" } else { " (not valid)" }
  """
    samples: {samples.size}
    old fit{verdict}: {summary(samples, refit.old_pieces)}
    new fit: {summary(samples, pieces)}
    corners: {refit.detected.size} detected, {refit.fit.corners.size} kept
    pressure: {track.size.with_noun("stop", "stops")}
    handles saved: {handles(refit.old_pieces) - handles(pieces)}
    """
}

fn summary(samples: Samples, pieces: [Piece]) -> Text {
  errors = measure.errors(samples, pieces)
  size = "{pieces.size.with_noun("piece", "pieces")}, {handles(pieces)} handles"
  "{size}, largest error {errors.largest.to_fixed(4)}, mean error {errors.mean.to_fixed(4)}"
}

// An artist can drag each piece's two control points, each join, and the two ends.
fn handles(pieces: [Piece]) -> Int { 3 * pieces.size + 1 }
