// What the command writes: the curves as JSON or SVG, and a report for a person.
import json { Json }
import ./curve { Piece }
import ./drawing { Drawing, FittedStroke, is_lone_stroke }
import ./measure
import ./name { quoted }
import ./page { Page }
import ./ruled
import ./stroke { Samples, Tolerance }
import ./svg
import ./view_box
import ./warning
import ./written { WrittenStroke }

pub type Format = json | svg(width: svg.Width, page: Page?)

data JsonDrawing is Json { strokes: List<WrittenStroke> }

pub fn curves(drawing: Drawing, format: Format = :json) -> Text {
  // Both formats are written from the same strokes, and neither leaves one out.
  claim before svg.document(given, _, _) { is_all_of(given, drawing) }
  claim before json.encode<JsonDrawing>(given) { is_all_of(given.strokes, drawing) }
  claim before json.encode<WrittenStroke>(given) { is_all_of([given], drawing) }

  strokes = drawing.map(written.stroke_of)
  match format {
    :json if is_lone_stroke(drawing) => json.encode(strokes[0]) + "\n"
    :json => json.encode(JsonDrawing { strokes }) + "\n"
    :svg(width, page) => svg.document(strokes, width, page)
  }
}

spec fn is_all_of(strokes: [WrittenStroke], drawing: [FittedStroke]) -> Bool {
  strokes.size == drawing.size
    and every k, stroke in strokes { written.is_written_from(stroke, drawing[k]) }
}

pub fn report(drawing: Drawing, format: Format = :json) -> Text {
  var old_fit = Tally {}, new_fit = Tally {}
  for fitted in drawing {
    old_fit.add(fitted.refit.fit.samples, fitted.refit.old_pieces)
    new_fit.add(fitted.refit.fit.samples, fitted.refit.fit.pieces)
  }

  tolerance = drawing[0].refit.fit.tolerance
  heading = if is_lone_stroke(drawing) { "" } else { "strokes: {drawing.size}\n" }
  verdict = if drawing.all(fitted => fitted.refit.is_old_valid()) { "" } else { " (not valid)" }
  detected = drawing.sum(fitted => fitted.refit.detected.size)
  kept = drawing.sum(fitted => fitted.refit.fit.corners.size)
  ending = drawing.map(warnings).join("") + (page_warning(drawing, format) else "")
  """
    {heading}samples: {drawing.sum(fitted => fitted.refit.fit.samples.size)}
    old fit{verdict}: {old_fit.summary(tolerance)}
    new fit: {new_fit.summary(tolerance)}
    corners: {detected} detected, {kept} kept
    pressure: {counted(drawing.sum(fitted => fitted.track.size), "stop")}
    handles saved: {old_fit.handles - new_fit.handles}{ending}
    """
}

// This judges the finished curve afresh, and takes nothing from the search that found it.
fn warnings(fitted: FittedStroke) -> Text {
  fit = fitted.refit.fit
  place = if fitted.name is some(name) { "in stroke {quoted(name)}, " } else { "" }
  lines = ruled.lines(fit.samples, fit.tolerance)
  var text = ""
  for at in warning.steps(fit.samples, fit.tolerance, fit.pieces, lines) {
    text.add("\nwarning: {place}the curve may stray between samples {at + 1} and {at + 2}; ")
    text.add("pin both to keep it straight")
  }

  text
}

// An SVG that isn't just the page won't line up with the page's other drawings.
fn page_warning(drawing: Drawing, format: Format) -> Text? {
  :svg(width, some(page)) = format else return none
  box = try view_box.grown_from(page, drawing.map(written.stroke_of), width)
  "\nwarning: the SVG is larger than the page, so that nothing is cut off; "
    + "its viewBox is \"{svg.bounds(box)}\""
}

// One fit's counts, and each sample's error, over all of a drawing's strokes.
data Tally { pieces: Size = 0, handles: Int = 0, distances: List<F64> = [] }

fn Tally.add(edit self, samples: Samples, pieces: [Piece]) {
  @pieces += pieces.size
  @handles += handles(pieces)
  @distances += measure.distances(samples, pieces)
}

fn Tally.summary(self, tolerance: Tolerance) -> Text {
  errors = measure.errors(@distances)
  size = "{counted(@pieces, "piece")}, {@handles} handles"
  (largest, mean) = (error_text(errors.largest, tolerance), error_text(errors.mean, tolerance))
  "{size}, largest error {largest}, mean error {mean}"
}

// Scripts read the report, and `with_noun` would give a count a thousands comma.
fn counted(count: Size, noun: Str) -> Text {
  if count == 1 { "1 {noun}" } else { "{count} {noun}s" }
}

// The stroke may be in any units, so a smaller tolerance gets more places. Where there would be too
// many zeros to count, the error is given in full, with an exponent.
fn error_text(error: F64, tolerance: Tolerance) -> Text {
  extra_places = (-tolerance.log10()).floor().to_int_clamped(low: 0)
  if extra_places <= 8 { error.to_fixed(4 + extra_places) } else { "{error}" }
}

// An artist can drag each piece's two control points, each join, and the two ends.
fn handles(pieces: [Piece]) -> Int { 3 * pieces.size + 1 }
