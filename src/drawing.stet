// Fits the strokes of a drawing. Each is fitted as if it were alone.
import ./name { Name }
import ./pressure { Reading }
import ./refit { Refit }
import ./stroke { Pressure, Stroke, Strokes, Tolerance }

pub data FittedStroke { name: Name? = none, refit: Refit, track: List<Reading> }

// A lone stroke is held as a drawing of one stroke, with no name.
pub type Drawing = List<FittedStroke> where it.size > 0

// Whether a drawing has just these strokes, in order, each fitted to its own samples.
pub spec fn is_fit_of(
  drawing: [FittedStroke],
  strokes: [Stroke],
  tolerance: F64,
  pressure_tolerance: F64,
) -> Bool {
  drawing.size == strokes.size and every k, fitted in drawing {
    fitted.name == strokes[k].name
      and identical(fitted.refit.fit.samples, strokes[k].samples)
      and identical(F64(fitted.refit.fit.tolerance), tolerance)
      and pressure.is_track_of(fitted.track, fitted.refit.fit, pressure_tolerance)
  }
}

pub fn fit_each(strokes: Strokes, tolerance: Tolerance, pressure_tolerance: Pressure) -> Drawing {
  claim is_fit_of(result, strokes, tolerance, pressure_tolerance)

  strokes.map(stroke => {
    refit = Refit(stroke.samples, tolerance)
    FittedStroke { name: stroke.name, track: pressure.track(refit.fit, pressure_tolerance), refit }
  })
}

pub fn is_lone_stroke(drawing: Drawing) -> Bool { drawing.size == 1 and drawing[0].name is none }
