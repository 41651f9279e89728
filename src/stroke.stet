// Pen strokes as they were sampled, and the CSV file that holds them.
import csv
import unicode
import vectors { Vec2, vec2 }
import ./name { Name, quoted }

pub type Point = Vec2<F64>

// Distances are squared along the way, and these bounds keep the squares within a float's range.
pub type Coordinate = F64 where -1e100 <= it <= 1e100
pub type Distance = F64 where 1e-100 <= it <= 1e100, "must be from 1e-100 to 1e100"

// How far the curve may be from a sample.
pub type Tolerance = Distance

pub type Pressure = F64 where 0.0 <= it <= 1.0

pub data Sample { point: Point, pressure: Pressure = 1.0, is_pinned: Bool = false }
pub type Samples = List<Sample> where it.size > 0

// A lone stroke has no name, and each stroke of a drawing has one.
pub data Stroke { name: Name? = none, samples: Samples }
pub type Strokes = List<Stroke> where it.size > 0

pub data Unreadable { message: Text }

// A float has about 16 digits, so rounding could swallow a distance that's finer than this.
pub fn is_too_fine(samples: [Sample], distance: Distance) -> Bool {
  samples.any(sample => distance < 1e-12 * sample.point.max_abs_component())
}

const columns: List<Text> = ["stroke", "x", "y", "pressure", "pin"]

// Reads a header and then a row for each sample. Only the columns x and y are required.
pub fn parse(text: Str) -> Strokes {
  parse_rows(text) catch csv.ParseError(e) { fail Unreadable { message: "{e}" } }
}

fn parse_rows(text: Str) -> Strokes {
  var rows = csv.named_reader(text, ','), strokes = List<Stroke>(), names = Set<Text>()
  rows.rename_columns(name => name.trim().lower_ascii())

  // If other columns were skipped, a misspelled "pin" would silently unpin every corner.
  if rows.names.first_where(name => not columns.has(name)) is some(unknown) {
    fail Unreadable { message: "the column \"{unknown}\" isn't stroke, x, y, pressure or pin" }
  }

  while rows.next() {
    (name, sample) = (parse_name(rows), parse_sample(rows))
    if edit strokes.last() is some(stroke) and stroke.name == name {
      stroke.samples.push(sample)
    } else {
      if name is some(new) and not names.add(new) {
        fail bad_cell(rows, "stroke {quoted(new)} comes back after another")
      }

      strokes.push(Stroke { name, samples: [sample] })
    }
  }

  Strokes.of(strokes) else fail Unreadable {
    message: if rows.names.has("stroke") {
      "the drawing has no strokes"
    } else {
      "the stroke has no samples"
    },
  }
}

fn parse_name(row: csv.Reader) -> Name? {
  text = unicode.trim(try row.get("stroke"))
  if text.is_empty() { fail bad_cell(row, "a stroke's name can't be blank") }
  Name.of(text)
    else fail bad_cell(row, "a stroke's name can't have a control character, U+FFFE or U+FFFF")
}

fn parse_sample(row: csv.Reader) -> Sample {
  Sample {
    point: vec2(parse_coordinate(row, "x"), parse_coordinate(row, "y")),
    pressure: parse_pressure(row),
    is_pinned: parse_pin(row),
  }
}

fn parse_coordinate(row: csv.Reader, column: Str) -> F64 {
  cell = row.get(column) else fail Unreadable { message: "the column {column} is missing" }
  if cell.trim().to_float() is some(number) and Coordinate.of(number) is some(coordinate) {
    return coordinate
  }

  fail bad_cell(row, "{column} must be a number from -1e100 to 1e100")
}

fn parse_pressure(row: csv.Reader) -> Pressure {
  cell = row.get("pressure") else return 1.0
  if cell.trim().to_float() is some(number) and Pressure.of(number) is some(pressure) {
    return pressure
  }

  fail bad_cell(row, "pressure must be a number from 0 to 1")
}

fn parse_pin(row: csv.Reader) -> Bool {
  cell = row.get("pin") else return false
  match cell.trim() {
    "1" => true
    "0" | "" => false
    else => fail bad_cell(row, "pin must be 1, 0 or blank")
  }
}

fn bad_cell(row: csv.Reader, problem: Str) -> Unreadable {
  Unreadable { message: "line {row.line}: {problem}" }
}
