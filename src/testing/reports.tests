// Reads what the command writes, for the tests.
import ../drawing { Drawing, FittedStroke }
import ../output
import ../pressure { Reading }
import ../refit { Refit }

pub fn lone_drawing(refit: Refit, track: [Reading] = []) -> Drawing {
  [FittedStroke { refit, track }]
}

// Reads a number from a line of the report.
pub fn number_after(label: Str, line: Str) -> F64 {
  rest = line.cut_text(label).1 else panic("the line has the label")
  rest.cut(',').0.to_float() else panic("a number follows it")
}

// The report's line about the step from this sample to the next, counting from 1.
pub fn step_warning(from: Int, stroke: Str? = none) -> Text {
  place = if stroke is some(name) { "in stroke \"{name}\", " } else { "" }
  "warning: {place}the curve may stray between samples {from} and {from + 1}; "
    + "pin both to keep it straight"
}

pub fn has_warning(refit: Refit) -> Bool {
  output.report(lone_drawing(refit)).contains("warning: ")
}

// Returns the first sample of each step that the report's last lines name, counting from 0.
pub fn named_steps(refit: Refit) -> List<Int> {
  var steps = List<Int>()
  report = output.report(lone_drawing(refit))
  for line in report.lines()[6..] {
    from = line.words().get(7)?.to_int() else panic("a warning names a sample")
    expect line == step_warning(from)
    steps.push(from - 1)
  }

  steps
}

pub fn attribute_in(line: Str, name: Str) -> Str? { (try line.cut_text(" {name}=\"").1).cut('"').0 }
