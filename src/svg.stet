// Writes strokes as SVG, from the same values that the JSON is written from.
import codec
import json
import ./page { Page }
import ./view_box { ViewBox }
import ./written { WrittenStroke }

pub type Width = F64 where it > 0.0

const markup = ascii_set(`&<>"`)

pub fn document(strokes: [WrittenStroke], width: Width, page: Page? = none) -> Text {
  box = match page {
    some(given) => view_box.for_page(given, strokes, width)
    none => view_box.around(strokes, width)
  }

  // The size is the box's and not the page's, so that a unit is a pixel even if an edge was moved.
  size = attribute("width", number(box.x.size)) + attribute("height", number(box.y.size))

  // Round ends and joins keep the ink within half the width of the curve, and make a dot show.
  var text = `<svg xmlns="http://www.w3.org/2000/svg"`
    + (if page is none { "" } else { size })
    + attribute("viewBox", bounds(box))
    + ` fill="none" stroke="black"`
    + attribute("stroke-width", number(width))
    + ` stroke-linecap="round" stroke-linejoin="round">`
    + "\n"

  for stroke in strokes { text.add(path(stroke)) }
  text + "</svg>\n"
}

pub fn bounds(box: ViewBox) -> Text {
  [box.x.start, box.y.start, box.x.size, box.y.size].map(number).join(" ")
}

fn path(stroke: WrittenStroke) -> Text {
  var commands = "M{pair(stroke.pieces[0].points[0])}", corners = List<Text>()
  for index, piece in stroke.pieces {
    commands.add(" C{piece.points[1..].map(pair).join(" ")}")
    if piece.ends_in_corner { corners.push("{index + 1}") }
  }

  stops = stroke.pressure.map(stop => pair([stop.at, stop.pressure]))
  "<path"
    + (stroke.name.map(name => attribute("data-name", name)) else "")
    + attribute("d", commands)
    + attribute("data-corners", corners.join(" "))
    + attribute("data-pressure", stops.join(" "))
    + "/>\n"
}

fn attribute(name: Str, value: Str) -> Text { " {name}=\"{codec.escape_markup(value, markup)}\"" }

fn pair(numbers: [F64; 2]) -> Text { "{number(numbers[0])},{number(numbers[1])}" }

// Plain interpolation would drop the sign of -0.0, which the JSON keeps.
fn number(value: F64) -> Text { json.encode(value) }
