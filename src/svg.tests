import ./name { Name }
import ./pressure { Reading }
import ./stroke { Coordinate, Pressure }
import ./testing/reports { attribute_in }
import ./written { WrittenPiece }

fn numbers_in(text: Str) -> List<F64> {
  text.replace(",", " ").words().map(word => word.to_float() else panic("it's a number"))
}

fn read_name(escaped: Str) -> Text {
  expect not escaped.has('<') and not escaped.has('>')
  expect escaped.count("&")
    == ["&lt;", "&gt;", "&quot;", "&amp;"].sum(entity => escaped.count(entity))
  escaped.replace("&lt;", "<").replace("&gt;", ">").replace("&quot;", `"`).replace("&amp;", "&")
}

fn read_path(line: Str) -> WrittenStroke {
  (some(d), some(corners), some(stops)) = (
    attribute_in(line, "d"),
    attribute_in(line, "data-corners"),
    attribute_in(line, "data-pressure"),
  ) else panic("every path has these")

  commands = d.split('C').list()
  var pen = numbers_in(commands[0].strip_prefix("M") else panic("it starts with a move"))
  var pieces = List<WrittenPiece>()
  for command in commands[1..] {
    [x0, y0, x1, y1, x2, y2, x3, y3] = (pen + numbers_in(command)) else panic("it has four points")
    points = [[x0, y0], [x1, y1], [x2, y2], [x3, y3]]
    pieces.push(WrittenPiece { points, ends_in_corner: corners.words().has("{pieces.size + 1}") })
    pen = [x3, y3]
  }

  WrittenStroke {
    name: if attribute_in(line, "data-name") is some(name) { read_name(name) } else { none },
    pieces,
    pressure: stops.words()
      .map(stop => Reading { at: numbers_in(stop)[0], pressure: numbers_in(stop)[1] }),
  }
}

data Segment { points: [[Coordinate; 2]; 3], is_corner: Bool }
type Segments = List<Segment> where it.size > 0
data Sketch { name: Name?, segments: Segments, stops: List<(u16, Pressure)> }
type Sketches = List<Sketch> where it.size > 0

fn Sketch.written(self) -> WrittenStroke {
  var pen = [-0.0, 0.1], pieces = List<WrittenPiece>()
  for segment in @segments {
    [a, b, end] = segment.points.map(xy => [F64(xy[0]), F64(xy[1])]) else panic("there are three")
    pieces.push(WrittenPiece { points: [pen, a, b, end], ends_in_corner: segment.is_corner })
    pen = end
  }

  pressure = @stops.map(((at, pressure)) => Reading { at: F64(at) / 7.0, pressure })
  WrittenStroke { name: @name, pieces, pressure }
}

test "the paths read back as just what the JSON has" (sketches: Sketches) {
  strokes = sketches.map(sketch => sketch.written())
  text = document(strokes, 2.0)
  lines = text.lines()
  expect json.encode(lines[1..lines.size - 1].map(read_path)) == json.encode(strokes)
}

fn dot(name: Name?, x: F64, y: F64) -> WrittenStroke {
  WrittenStroke {
    name,
    pieces: [WrittenPiece { points: [[x, y]; 4], ends_in_corner: false }],
    pressure: [Reading { at: 1.0, pressure: -0.0 }],
  }
}

test "just four characters of a name are escaped" {
  expect attribute_in(path(dot(`&amp; <é's>  "]]>"`, 0.0, 0.0)), "data-name")
    == "&amp;amp; &lt;é's&gt;  &quot;]]&gt;&quot;"
}

test "numbers are written as in the JSON" {
  point = "1e+21,-1.5e-7"
  expect path(dot(none, 1e21, -1.5e-7))
    == "<path d=\"M{point} C{point} {point} {point}\" data-corners=\"\" data-pressure=\"1,-0.0\"/>\n"
}
