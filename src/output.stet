// What the command writes: the curves as JSON, and a report for a person.
import json
import ./curve { Piece }
import ./drawn
import ./fit { Fit }
import ./measure
import ./pressure { Reading }
import ./refit { Refit }
import ./ruled
import ./stroke { Samples, Tolerance }
import ./swing

pub fn curves(refit: Refit, track: [Reading]) -> Text {
  json.encode(drawn.stroke_of(refit.fit, track)) + "\n"
}

pub fn report(refit: Refit, track: [Reading]) -> Text {
  (samples, tolerance, pieces) = (refit.fit.samples, refit.fit.tolerance, refit.fit.pieces)
  verdict = if refit.is_old_valid() { "" } else { " (not valid)" }
  """
    samples: {samples.size}
    old fit{verdict}: {summary(samples, tolerance, refit.old_pieces)}
    new fit: {summary(samples, tolerance, pieces)}
    corners: {refit.detected.size} detected, {refit.fit.corners.size} kept
    pressure: {counted(track.size, "stop")}
    handles saved: {handles(refit.old_pieces) - handles(pieces)}{warnings(refit.fit)}
    """
}

// The errors are measured at the samples, so they don't show what the curve does between them.
fn warnings(fit: Fit) -> Text {
  lines = ruled.lines(fit.samples, fit.tolerance)
  var text = ""
  for piece in fit.pieces {
    for at in piece.first..piece.last {
      if swing.is_wide(fit.samples, fit.tolerance, piece, at)
          or (lines.has(at) and ruled.is_bent(fit.samples, fit.tolerance, piece, at)) {
        text.add("\nwarning: the curve may stray between samples {at + 1} and {at + 2}; ")
        text.add("pin both to keep it straight")
      }
    }
  }

  text
}

fn summary(samples: Samples, tolerance: Tolerance, pieces: [Piece]) -> Text {
  errors = measure.errors(samples, pieces)
  size = "{counted(pieces.size, "piece")}, {handles(pieces)} handles"
  (largest, mean) = (error_text(errors.largest, tolerance), error_text(errors.mean, tolerance))
  "{size}, largest error {largest}, mean error {mean}"
}

// Scripts read the report, and `with_noun` would give a count a thousands comma.
fn counted(count: Size, noun: Str) -> Text {
  if count == 1 { "1 {noun}" } else { "{count} {noun}s" }
}

// The stroke may be in any units, so a smaller tolerance gets more places. Where there would be too
// many zeros to count, the error is given in full, with an exponent.
fn error_text(error: F64, tolerance: Tolerance) -> Text {
  extra_places = (-tolerance.log10()).floor().to_int_clamped(low: 0)
  if extra_places <= 8 { error.to_fixed(4 + extra_places) } else { "{error}" }
}

// An artist can drag each piece's two control points, each join, and the two ends.
fn handles(pieces: [Piece]) -> Int { 3 * pieces.size + 1 }
