// These tests run the real main on a simulated machine.
import vectors { vec2 }
import server/scenarios { CommandResult, run_command, start_command, write_file }
import ./stroke { Samples }
import ./testing/pen_strokes {
  Scribble, arc_that_jogs, line_then_staple, loops, moved, pinned, staple, staple_with_rests,
  traced,
}
import ./testing/reports { attribute_in, number_after, step_warning }

fn with_tool(scene: fn()) {
  scenarios.run(main, autostart: false, files: [("line.csv", "x,y\n0,0\n3,0\n6,0\n")], scene)
}

// Each row ends with `more`. Pins are left out.
fn rows_of(samples: Samples, more: Str = "") -> Text {
  samples.map(sample => "{sample.point.x},{sample.point.y}{more}\n").join("")
}

fn csv_of(samples: Samples) -> Text { "x,y\n" + rows_of(samples) }

fn csv_with_pins(samples: Samples) -> Text {
  "x,y,pin\n"
    + samples.map(sample => rows_of([sample], if sample.is_pinned { ",1" } else { "," })).join("")
}

fn refusal(message: Str) -> CommandResult {
  CommandResult { exit_code: 2, stderr: "fewer-curves: {message}\n" }
}

// Returns a stroke's JSON, given each piece's points. Join 1 ends the first piece. Unless there are
// `stops`, the stroke is at full pressure.
fn stroke_json(
  pieces: [Text],
  corners: [Int] = [],
  stops: [(F64, F64)] = [],
  name: Str? = none,
) -> Text {
  curves = List.filled_by(pieces.size, k => {
    "\{\"points\":{pieces[k]},\"ends_in_corner\":{corners.has(k + 1)}}"
  })

  track = if stops.is_empty() { [(0.0, 1.0), (F64(pieces.size), 1.0)] } else { copy stops }
  pressure = track.map(((at, amount)) => "\{\"at\":{at},\"pressure\":{amount}}")
  label = if name is some(text) { "\"name\":\"{text}\"," } else { "" }
  "\{{label}\"pieces\":[{curves.join(",")}],\"pressure\":[{pressure.join(",")}]}"
}

fn drawing_json(strokes: [Text]) -> Text { "\{\"strokes\":[{strokes.join(",")}]}" }

fn svg_of(view_box: Str, width: Str, paths: [Text]) -> Text {
  `<svg xmlns="http://www.w3.org/2000/svg" `
    + "viewBox=\"{view_box}\" fill=\"none\" stroke=\"black\" stroke-width=\"{width}\" "
    + `stroke-linecap="round" stroke-linejoin="round">`
    + "\n{paths.join("\n")}\n</svg>\n"
}

fn page_of(across: Str, down: Str, width: Str, paths: [Text], corner: Str = "0 0") -> Text {
  svg_of("{corner} {across} {down}", width, paths)
    .replace(" viewBox=", " width=\"{across}\" height=\"{down}\" viewBox=")
}

fn growth_warning(view_box: Str) -> Text {
  "warning: the SVG is larger than the page, so that nothing is cut off; "
    + "its viewBox is \"{view_box}\"\n"
}

// What line.csv gives.
const line_points = "[[0,0],[2,0],[4,0],[6,0]]"
const line_path = `<path d="M0,0 C2,0 4,0 6,0" data-corners="" data-pressure="0,1 1,1"/>`

const line_report = """
  samples: 3
  old fit: 1 piece, 4 handles, largest error 0.0000, mean error 0.0000
  new fit: 1 piece, 4 handles, largest error 0.0000, mean error 0.0000
  corners: 0 detected, 0 kept
  pressure: 2 stops
  handles saved: 0
  """

const staple_points = "[[0,0],[0,109.0873786407767],[300,109.08737864077675],[300,0]]"

// Input and output.

test "a stroke is read from a file or from standard input" with scenarios {
  with_tool(() => {
    expected = CommandResult {
      stdout: stroke_json([line_points]) + "\n",
      stderr: "{line_report}\n",
    }

    expect run_command("line.csv") == expected
    expect run_command("", input: "x,y\n0,0\n3,0\n6,0\n") == expected
  })
}

test "input that can't be read is refused" with scenarios {
  with_tool(() => {
    expect run_command("gone.csv") == refusal(`"gone.csv": no such file or folder`)
    expect run_command("", input: "x,y\n") == refusal("the stroke has no samples")
  })
}

test "a misspelled column is refused" with scenarios {
  with_tool(() => {
    expect run_command("", input: "x,y,pinn\n0,0,\n3,0,1\n6,0,\n")
      == refusal(`the column "pinn" isn't stroke, x, y, pressure or pin`)
  })
}

test "output that's lost isn't reported as a success" with scenarios {
  with_tool(() => {
    process = start_command("line.csv")
    process.close_output()
    expect process.wait_for_exit(1m) == 3
  })
}

test "a thousand pieces are counted without a comma" with scenarios {
  pins = "x,y,pin\n" + List.filled_by(1001, i => "{3 * i},0,1\n").join("")
  with_tool(() => {
    report = run_command("", input: pins).stderr
    expect report.contains("old fit: 1000 pieces, 3001 handles")
    expect report.contains("new fit: 1000 pieces, 3001 handles")
  })
}

// Tolerances.

test "a wider tolerance allows fewer pieces" with scenarios {
  with_tool(() => {
    bumps = "x,y\n0,0\n10,3\n20,0\n30,3\n40,0\n50,3\n60,0\n"
    expect not run_command("", input: bumps).stderr.contains("new fit: 1 piece,")
    expect run_command("-t 5", input: bumps).stderr.contains("new fit: 1 piece,")
  })
}

// One cubic can't wave twenty times, so at best it runs down the zigzag's middle.
test "a tolerance is used as it's given, however tight or wide" with scenarios {
  size = each(1e-9, 0.01, 1e6)
  zigzag = "x,y\n" + List.filled_by(41, i => "{F64(20 * i) * size},{F64(i % 2) * size}\n").join("")
  with_tool(() => {
    expect run_command("-t {1.1 * size}", input: zigzag).stderr.contains("new fit: 1 piece,")
    tight = run_command("-t {0.45 * size}", input: zigzag)
    expect tight.exit_code == 0 and not tight.stderr.contains("new fit: 1 piece,")
  })
}

test "a tolerance that isn't a positive number is refused" with scenarios {
  tolerance = each("0", "-1", "nan", "inf", "wide")
  with_tool(() => {
    refused = run_command("line.csv --tolerance={tolerance}")
    expect refused.exit_code == 2
      and refused.stdout == ""
      and refused.stderr.contains("--tolerance")
  })
}

test "a tolerance that's too fine for the coordinates is refused" with scenarios {
  (options, rows) =
    each(("-t 1e-15", "100,100\n103,101\n106,100"), ("-t 2.9e-10", "0,0\n0,-300"), ("", "2e12,0"))

  with_tool(() => {
    refused = run_command(options, input: "x,y\n{rows}\n")
    expect refused.exit_code == 2 and refused.stdout == "" and refused.stderr.contains("too fine")
  })
}

test "a tolerance that's only just wide enough is accepted" with scenarios {
  tolerance = each("3e-10", "3.1e-10")
  with_tool(() => {
    accepted = run_command("-t {tolerance}", input: "x,y\n0,0\n0,-300\n")
    expect accepted.exit_code == 0
    expect accepted.stdout == stroke_json(["[[0,0],[0,-100],[0,-200],[0,-300]]"]) + "\n"
  })
}

test "a tolerance is either kept, or refused for the largest coordinate" with scenarios {
  (size, share) = (each(1e-80, 1.0, 1e90), each(1e-17, 1e-14, 0.99e-12, 1.01e-12, 1e-9))
  (x, y) = each((900.0, 800.0), (-900.0, 0.0), (0.0, 900.0), (800.0, -900.0))
  var points = traced(20, 0.5, 1, loops).map(sample => sample.point)
  points[each(0, 7, 19)] = vec2(x, y)

  tolerance = share * 900.0 * size
  rows = points.map(point => "{point.x * size},{point.y * size}\n").join("")
  with_tool(() => {
    run = run_command("-t {tolerance}", input: "x,y\n{rows}")
    if share < 1e-12 {
      expect run.exit_code == 2 and run.stdout == "" and run.stderr.contains("too fine")
    } else {
      expect run.exit_code == 0
      expect number_after("largest error ", run.stderr.lines()[2]) <= tolerance
    }
  })
}

// Pressure.

test "a pressure tolerance is used as it's given, and is otherwise 0.02" with scenarios {
  (option, peak, stops) = each(
    ("-p 0", 1e-9, 3),
    ("-p 0.001", 0.0011, 3),
    ("-p 0.001", 0.0009, 2),
    ("", 0.021, 3),
    ("", 0.019, 2),
  )

  with_tool(() => {
    swell = "x,y,pressure\n0,0,0\n3,0,{peak}\n6,0,0\n"
    expect run_command(option, input: swell).stderr.contains("pressure: {stops} stops")
  })
}

test "a change of pressure adds a stop, and not a piece" with scenarios {
  with_tool(() => {
    swell = "x,y,pressure\n0,0,0.2\n3,0,0.5\n6,0,0.2\n"
    tracked = run_command("", input: swell)
    expect tracked.stdout.contains(`{"at":0.5,"pressure":0.5}`)
    expect tracked.stderr.contains("new fit: 1 piece,")
    expect run_command("-p 0.4", input: swell).stderr.contains("pressure: 2 stops")
    expect run_command("-p 1.5", input: swell).exit_code == 2
  })
}

test "pressing without moving is a jump, at two stops in one place" with scenarios {
  stops = [(0.0, 0.25), (0.5, 0.25), (0.5, 0.75), (1.0, 0.75)]
  with_tool(() => {
    write_file("press.csv", "Pressure, Y ,X\r\n0.25,0,0\r\n0.25,0,3\r\n0.75,0,3\r\n0.75,0,6\r\n")
    run = run_command("-p 0 press.csv")
    expect run.exit_code == 0 and run.stdout == stroke_json([line_points], stops: stops) + "\n"
    expect run.stderr.contains("pressure: 4 stops")
  })
}

// Which curve is written.

test "a quick stroke gets the old fit, which has no jog" with scenarios {
  rows = csv_of(arc_that_jogs())
  with_tool(() => {
    run = run_command("", input: rows)
    expect run.exit_code == 0
    expect run.stdout
      == stroke_json([
        "[[400,400],[342.22156721516296,357.20448379135536],"
          + "[283.88417268050586,313.65963552295295],[227.97,268.89]]",
        "[[227.97,268.89],[150.76510828394373,207.07320656433575],"
          + "[74.81666666666666,143.70333333333332],[-1.76,81.11]]",
      ]) + "\n"

    expect run.stderr.contains("new fit: 2 pieces, 7 handles, largest error 0.1048")
  })
}

// It saves no piece, and strays farther than the old fit.
test "a curve that keeps a detected corner isn't replaced by the old fit" with scenarios {
  curves = stroke_json(
    [
      "[[0,0],[5.333333333333335,-0.3333333333333334],"
        + "[10.666666666666664,-0.6666666666666665],[16,-1]]",
      "[[16,-1],[-17.442400298580743,99.32720089574224],"
        + "[-20.52814989027333,206.96169959244378],[-48,309]]",
    ],
    corners: [1],
  )

  with_tool(() => {
    run = run_command("", input: "x,y\n0,0\n16,-1\n9,20\n-41,283\n-48,309\n")
    expect run.exit_code == 0 and run.stdout == curves + "\n"
    expect run.stderr.contains("corners: 1 detected, 1 kept")
  })
}

test "an old fit that swings wide doesn't replace a curve that strays farther" with scenarios {
  points = "[[0,0],[69.60794223086017,-34.829445470917435],"
    + "[29.654693029581054,4.405780912547175],[63,1]]"

  with_tool(() => {
    run = run_command("", input: "x,y\n0,0\n48,-4\n56,1\n63,1\n")
    expect run.exit_code == 0 and run.stdout == stroke_json([points]) + "\n"
    expect run.stderr.ends_with("handles saved: 0\n")
  })
}

test "clicked lines in a row keep the search's curves" with scenarios {
  with_tool(() => {
    letter_w = run_command("", input: "x,y\n100,300\n200,100\n300,300\n400,100\n500,300\n")
    expect letter_w.exit_code == 0 and letter_w.stderr.contains("handles saved: 0")
    expect letter_w.stdout
      == stroke_json([
        "[[100,300],[328.1506355898887,-249.3300142759349],"
          + "[71.84936441011135,315.9966809426015],[300,300]]",
        "[[300,300],[515.238975994644,284.9086143613129],"
          + "[284.76102400535603,-218.24194769464634],[500,300]]",
      ]) + "\n"

    square = run_command("", input: "x,y\n100,100\n300,100\n300,300\n100,300\n100,100\n")
    expect square.exit_code == 0 and square.stderr.contains("handles saved: 3")
    expect square.stdout
      == stroke_json([
        "[[100,100],[366.6666666666667,100],[300,33.333333333333314],[300,300]]",
        "[[300,300],[300,366.6666666666667],[147.14045207910317,347.14045207910317],[100,300]]",
        "[[100,300],[52.85954792089683,252.85954792089683],[100,166.66666666666669],[100,100]]",
      ]) + "\n"
  })
}

test "a warning names the step that bows, and pinning its samples straightens it" with scenarios {
  with_tool(() => {
    bowed = run_command("", input: csv_with_pins(staple_with_rests()))
    expect bowed.exit_code == 0
    expect bowed.stdout == stroke_json([staple_points]) + "\n"
    expect bowed.stderr.lines()[6..].join("\n") == step_warning(3)

    straight = run_command("", input: csv_with_pins(pinned(staple_with_rests(), [2, 3])))
    expect straight.exit_code == 0 and not straight.stderr.contains("warning")
    sides: List<Text> = [
      "[[0,0],[0,3],[0,6],[0,9]]",
      "[[0,9],[100,9],[200,9],[300,9]]",
      "[[300,9],[300,6],[300,3],[300,0]]",
    ]

    expect straight.stdout == stroke_json(sides, corners: [1, 2]) + "\n"
  })
}

test "one stretch is straightened, and the line that stays bent in another is named"
    with scenarios {
  curves = stroke_json(
    [
      "[[0,0],[3.739746804960356,2.059887473422508],[6.67804944097946,2.7608612591179806],[11,2]]",
      "[[11,2],[111,2],[211,2],[311,2]]",
      "[[311,2],[313.73998705606385,-3.4045641698981477],"
        + "[310.6246865436901,-7.557608307948205],[308,-12]]",
      "[[308,-12],[308,-121.0873786407767],[608,-121.08737864077675],[608,-12]]",
    ],
    corners: [1, 2, 3],
  )

  with_tool(() => {
    run = run_command("", input: csv_with_pins(line_then_staple()))
    expect run.exit_code == 0 and run.stdout == curves + "\n"
    expect run.stderr.ends_with("handles saved: 0\n{step_warning(9)}\n")
  })
}

test "a pen that trembles on four pixels gets one piece" with scenarios {
  var rows = "x,y\n", seed = 1
  for _ in 0..200 {
    seed = seed * 75 % 65537
    rows.add("{100 + seed % 2},{100 + seed / 2 % 2}\n")
  }

  with_tool(() => {
    run = run_command("", input: rows)
    expect run.exit_code == 0 and run.stderr.contains("new fit: 1 piece,")
    expect run.stdout.starts_with(`{"pieces":[{"points":[[101,101],`)
    expect run.stdout.contains(`,[100,100]],"ends_in_corner":false}],`)
    expect not run.stderr.contains("warning")
  })
}

test "a tap's piece goes through its middle" with scenarios {
  rows = "x,y\n0,0\n" + "6,6\n6,0\n0,6\n0,0\n".repeat(6)
  with_tool(() => {
    run = run_command("-t 4.5", input: rows)
    expect run.exit_code == 0 and run.stdout == stroke_json(["[[0,0],[4,4],[4,4],[0,0]]"]) + "\n"
    expect run.stderr.contains("new fit: 1 piece, 4 handles, largest error 4.2426")
  })
}

test "a tap that one piece already fits keeps that piece" with scenarios {
  with_tool(() => {
    run = run_command("", input: "x,y\n100,100\n100.75,100\n")
    expect run.exit_code == 0 and run.stderr.contains("new fit: 1 piece")
    expect run.stdout == stroke_json(["[[100,100],[100.25,100],[100.5,100],[100.75,100]]"]) + "\n"
  })
}

// Drawings.

test "strokes that touch stay separate, and keep their order" with scenarios {
  with_tool(() => {
    run = run_command("", input: "stroke,x,y\n2,0,0\n2,3,0.5\n 2 ,6,0\n1,6,0\n1,12,0\n")
    first = stroke_json(["[[0,0],[2.0275875100994063,0],[3.9724124899005937,0],[6,0]]"], name: "2")
    second = stroke_json(["[[6,0],[8,0],[10,0],[12,0]]"], name: "1")
    expect run.exit_code == 0 and run.stdout == drawing_json([first, second]) + "\n"
    expect run.stderr == """
      strokes: 2
      samples: 5
      old fit: 2 pieces, 8 handles, largest error 0.0000, mean error 0.0000
      new fit: 2 pieces, 8 handles, largest error 0.5000, mean error 0.1000
      corners: 0 detected, 0 kept
      pressure: 4 stops
      handles saved: 0

      """
  })
}

test "a drawing of one stroke is still a drawing" with scenarios {
  with_tool(() => {
    only = stroke_json([line_points], name: "a")
    expect run_command("", input: "stroke,x,y\na,0,0\na,3,0\na,6,0\n") == CommandResult {
      stdout: drawing_json([only]) + "\n",
      stderr: "strokes: 1\n{line_report}\n",
    }
  })
}

test "names that differ only in the spaces around them are one stroke" with scenarios {
  only = stroke_json(["[[0,0],[1,0],[2,0],[3,0]]"], name: "a")
  with_tool(() => {
    run = run_command("-t 0.01", input: "stroke,x,y\n\u{a0}a,0,0\na\u{3000},3,0\n")
    expect run.exit_code == 0 and run.stdout == drawing_json([only]) + "\n"
    expect run.stderr.contains(
      "new fit: 1 piece, 4 handles, largest error 0.000000, mean error 0.000000"
    )
  })
}

test "a drawing's warning names its stroke" with scenarios {
  with_tool(() => {
    rows = "x,y,stroke\n0,0,a\n3,0,a\n" + rows_of(staple_with_rests(), ",b")
    run = run_command("", input: rows)
    first = stroke_json(["[[0,0],[1,0],[2,0],[3,0]]"], name: "a")
    second = stroke_json([staple_points], name: "b")
    expect run.exit_code == 0 and run.stdout == drawing_json([first, second]) + "\n"
    expect run.stderr.lines()[7..].join("\n") == step_warning(3, stroke: "b")

    renamed = run_command("", input: rows.replace(",b", ",b\\\u{200f}"))
    expect renamed.stderr.contains("warning: in stroke \"b\\\\\\u200f\", the curve")
  })
}

test "one stroke that's refused stops the whole drawing" with scenarios {
  (rows, message) = each(
    ("a,0,0\nb,3,0\na,6,0\n", `line 4: stroke "a" comes back after another`),
    ("a,0,0\nb,3,\n", "line 3: y must be a number from -1e100 to 1e100"),
    (
      "near,0,0\nnear,3,0\nfar,2e12,0\nfarther,3e12,0\n",
      `the tolerance 1 is too fine for stroke "far"`,
    ),
    (`"a""b\",2e12,0`, `the tolerance 1 is too fine for stroke "a\"b\\"`),
    ("", "the drawing has no strokes"),
  )

  with_tool(() => {
    expect run_command(each("", "--svg"), input: "stroke,x,y\n{rows}") == refusal(message)
  })
}

// SVG.

test "a drawing's SVG has a path for each stroke, and the same report" with scenarios {
  rows = """
    stroke,x,y,pressure,pin
    step,0,0,0.2,
    step,30,0,0.8,1
    step,30,30,0.2,1
    step,60,30,0.2,
    "<i>, ""dot"" & all",3,-6,0.75,

    """

  step = `<path data-name="step" d="M0,0 C10,0 20,0 30,0 C30,10 30,20 30,30 C40,30 50,30 60,30" `
    + `data-corners="1 2" data-pressure="0,0.2 1,0.8 2,0.2 3,0.2"/>`
  dot = `<path data-name="&lt;i&gt;, &quot;dot&quot; &amp; all" d="M3,-6 C3,-6 3,-6 3,-6" `
    + `data-corners="" data-pressure="1,0.75"/>`

  with_tool(() => {
    run = run_command("--svg", input: rows)
    expect run.exit_code == 0 and run.stdout == svg_of("-2 -8 64 40", "2", [step, dot])
    expect run.stderr.starts_with("strokes: 2\n")
    expect run.stderr == run_command("", input: rows).stderr
  })
}

test "a lone stroke's path has no name" with scenarios {
  with_tool(() => {
    expect run_command("--svg line.csv")
      == CommandResult { stdout: svg_of("-2 -2 10 4", "2", [line_path]), stderr: "{line_report}\n" }
  })
}

test "the line is twice as wide as the tolerance" with scenarios {
  only = `<path data-name="only" d="M9,0 C9,-2 9,-4 9,-6" data-corners="" data-pressure="0,1 1,1"/>`
  with_tool(() => {
    run = run_command("--svg -t 0.25", input: "stroke,x,y\nonly,9,0\nonly,9,-6\n")
    expect run.exit_code == 0 and run.stdout == svg_of("8.5 -6.5 1 7", "0.5", [only])
    expect run.stderr.starts_with("strokes: 1\n")
    expect run_command("line.csv --svg -t 1e100").stdout.contains(`stroke-width="2e+100"`)
  })
}

test "a width is used as it's given, and the box holds the control points" with scenarios {
  bow = `<path d="M0,0 C0,109.0873786407767 300,109.08737864077675 300,0" `
    + `data-corners="" data-pressure="0,1 1,1"/>`

  with_tool(() => {
    run = run_command("--svg --width 0.5", input: csv_of(staple_with_rests()))
    expect run.exit_code == 0
    expect run.stdout == svg_of("-0.5 -0.5 301 110.08737864077675", "0.5", [bow])
    expect run.stderr.contains(step_warning(3))
  })
}

test "a width is refused outside a tolerance's limits, or without --svg" with scenarios {
  with_tool(() => {
    for width in ["0", "-1", "nan", "inf", "wide", "9e-101", "1.1e100"] {
      refused = run_command("--svg --width={width}", input: "x,y\n0,0\n")
      expect refused.exit_code == 2 and refused.stdout == "" and refused.stderr.contains("--width")
    }

    for width in ["1e-100", "1e100"] {
      expect run_command("--svg --width {width}", input: "x,y\n0,0\n").exit_code == 0
    }

    expect run_command("line.csv --width 2") == refusal("--width needs --svg (see --help)")
  })
}

test "a width that's too fine for any stroke is refused" with scenarios {
  with_tool(() => {
    rows = "x,y\n0,0\n0,-300\n"
    expect run_command("--svg --width 2.9e-10", input: rows)
      == refusal("the width 2.9e-10 is too fine for these coordinates")
    expect run_command("--svg --width 3e-10", input: rows).exit_code == 0

    drawing = "stroke,x,y\nnear,0,0\nfar,0,-300\nfarther,400,0\n"
    expect run_command("--svg --width 2.9e-10", input: drawing)
      == refusal(`the width 2.9e-10 is too fine for stroke "far"`)
    expect run_command("--svg --width 2.9e-10 -t 3.5e-10", input: drawing)
      == refusal(`the tolerance 3.5e-10 is too fine for stroke "farther"`)
  })
}

// Pages.

test "a lone stroke's SVG shows the page, and has the same report" with scenarios {
  rows = "x,y\n100,200\n130,200\n"
  line = `<path d="M100,200 C110,200 120,200 130,200" data-corners="" data-pressure="0,1 1,1"/>`
  with_tool(() => {
    run = run_command("--svg --page 800x600", input: rows)
    expect run.exit_code == 0 and run.stdout == page_of("800", "600", "2", [line])
    expect run.stderr.starts_with("samples: 2\n")
    expect run.stderr == run_command("", input: rows).stderr
  })
}

test "a drawing's SVG shows the page, with the width that's given" with scenarios {
  rows = """
    stroke,x,y,pressure,pin
    L,30,210,0.2,
    L,30,240,0.8,1
    L,60,240,0.2,
    dot,90,240,0.75,

    """

  letter = `<path data-name="L" d="M30,210 C30,220 30,230 30,240 C40,240 50,240 60,240" `
    + `data-corners="1" data-pressure="0,0.2 1,0.8 2,0.2"/>`
  dot = `<path data-name="dot" d="M90,240 C90,240 90,240 90,240" `
    + `data-corners="" data-pressure="1,0.75"/>`

  with_tool(() => {
    run = run_command("--svg --page 210x297.5 --width 0.5", input: rows)
    expect run.exit_code == 0 and run.stdout == page_of("210", "297.5", "0.5", [letter, dot])
    expect run.stderr.starts_with("strokes: 2\n")
  })
}

test "a page's numbers are written as the SVG's others are" with scenarios {
  (page, across, down) = each(("8e2x600.0", "800", "600"), ("1E100x+0100.", "1e+100", "100"))
  ink = `<path data-name="ink" d="M700,90 C700,80 700,70 700,60" `
    + `data-corners="" data-pressure="0,1 1,1"/>`

  with_tool(() => {
    run = run_command("--page {page} --svg -t 0.25", input: "stroke,x,y\nink,700,90\nink,700,60\n")
    expect run.exit_code == 0 and run.stdout == page_of(across, down, "0.5", [ink])
    expect run.stderr.starts_with("strokes: 1\n")
  })
}

test "each side of a page is accepted just if it would be as a tolerance" with scenarios {
  sides = [
    "8", "+8", ".5", "5.", "08", "1E+2", "1e-100", "1e100", "9e-101", "1.1e100", "0", "-8", "",
    "1e", "1_0", "1,5", "8px", "inf", "nan", "٨",
  ]

  with_tool(() => {
    for side in sides {
      code = run_command("--tolerance={side}", input: "x,y\n0,0\n").exit_code
      for page in ["{side}x600", "800x{side}"] {
        run = run_command("--svg --page={page}", input: "x,y\n0,0\n")
        expect run.exit_code == code
        expect code == 0 or (run.stdout == "" and run.stderr.contains("--page"))
      }
    }
  })
}

test "a page that isn't two numbers with one x between them is refused" with scenarios {
  page = each("800x0", "800", "800X600", "800×600", "800xx600", "8x6x4", "x", `"800 x 600"`)
  with_tool(() => {
    expect run_command("--svg --page {page}", input: "x,y\n100,200\n130,200\n")
      == refusal("--page must be two numbers from 1e-100 to 1e100, such as 800x600 (see --help)")
  })
}

test "a page is refused without --svg" with scenarios {
  with_tool(() => {
    expect run_command("--page 800x600", input: "x,y\n100,200\n130,200\n")
      == refusal("--page needs --svg (see --help)")
    expect run_command("--width 2 --page 800x600", input: "x,y\n100,200\n130,200\n")
      == refusal("--width and --page need --svg (see --help)")
    expect run_command("line.csv --page 800x600 --width 2")
      == refusal("--width and --page need --svg (see --help)")
  })
}

test "the first sample that's off the page is named, counting repeats" with scenarios {
  (rows, sample) = each(
    (
      "stroke,x,y\na,700,100\na,730,100\nb,100,500\nb,100,500\nb,100,700\nb,900,700\nc,-50,100\n",
      `3 of stroke "b"`,
    ),
    ("x,y\n100,100\n100,-50\n", "2"),
    ("stroke,x,y\n" + `"a""b\",-1,0`, `1 of stroke "a\"b\\"`),
    ("x,y\n" + "1,1\n".repeat(1200) + "801,1\n", "1201"),
  )

  with_tool(() => {
    expect run_command("--svg --page 800x600", input: rows)
      == refusal("sample {sample} is off the page")
  })
}

test "each edge is on the page, and the next number past it is off" with scenarios {
  (on, off) = each(
    ("0,300", "-5e-324,300"),
    ("400,-0.0", "400,-5e-324"),
    ("800,600", "800.0000000000001,600"),
    ("800,600", "800,600.0000000000001"),
  )

  with_tool(() => {
    expect run_command("--svg --page 800x600", input: "x,y\n{on}\n").exit_code == 0
    expect run_command("--svg --page 800x600", input: "x,y\n{on}\n{off}\n")
      == refusal("sample 2 is off the page")
  })
}

test "a distance that's too fine is reported in place of a sample off the page" with scenarios {
  rows = "stroke,x,y\nnear,900,100\nfar,2e12,100\n"
  with_tool(() => {
    expect run_command("--svg --page 800x600", input: rows)
      == refusal(`the tolerance 1 is too fine for stroke "far"`)
    expect run_command("--svg --page 800x600 -t 3 --width 1", input: rows)
      == refusal(`the width 1 is too fine for stroke "far"`)
  })
}

// An SVG that outgrows its page.

test "the SVG grows to keep ink that's on the page's edge, at a pixel to a unit" with scenarios {
  with_tool(() => {
    expect run_command("line.csv --svg --page 6x50") == CommandResult {
      stdout: page_of("10", "52", "2", [line_path], corner: "-2 -2"),
      stderr: "{line_report}\n" + growth_warning("-2 -2 10 52"),
    }
  })
}

// Every sample is at least 10 from an edge, and the curve's own ink reaches only to 93.
test "the SVG grows to keep a handle that's past the page" with scenarios {
  rows = csv_of(moved(staple(), vec2(10.0, 10.0)))
  with_tool(() => {
    cropped = run_command("--svg", input: rows)
    path = copy cropped.stdout.lines()[1]
    for (page, down) in [("320x100", "121.08737864077675"), ("320x120", "120")] {
      stderr = cropped.stderr + if down == "120" { "" } else { growth_warning("0 0 320 {down}") }
      expect run_command("--svg --page {page}", input: rows)
        == CommandResult { stdout: page_of("320", down, "2", [path]), stderr }
    }
  })
}

test "the report says that a dot on the edge has grown the SVG" with scenarios {
  dot = `<path d="M0,300 C0,300 0,300 0,300" data-corners="" data-pressure="1,1"/>`
  with_tool(() => {
    expect run_command("--svg --page 800x600", input: "x,y\n0,300\n") == CommandResult {
      stdout: page_of("802", "600", "2", [dot], corner: "-2 0"),
      stderr: run_command("", input: "x,y\n0,300\n").stderr + growth_warning("-2 0 802 600"),
    }
  })
}

test "a drawing that grows at its far edges gets one warning, with no stroke's name"
    with scenarios {
  rows = "stroke,x,y\na,770,600\na,800,600\nb,100,200\nb,130,200\n"
  rest = `data-corners="" data-pressure="0,1 1,1"/>`
  first = `<path data-name="a" d="M770,600 C780,600 790,600 800,600" ` + rest
  second = `<path data-name="b" d="M100,200 C110,200 120,200 130,200" ` + rest
  with_tool(() => {
    expect run_command("--svg --page 800x600 --width 0.5", input: rows) == CommandResult {
      stdout: page_of("800.5", "600.5", "0.5", [first, second]),
      stderr: run_command("", input: rows).stderr + growth_warning("0 0 800.5 600.5"),
    }
  })
}

test "the warning that the SVG grew comes after the others" with scenarios {
  arch = `<path d="M10,10 C10,119.0873786407767 310,119.08737864077675 310,10" `
    + `data-corners="" data-pressure="0,1 1,1"/>`

  with_tool(() => {
    run = run_command("--svg --page 400x100", input: csv_of(moved(staple(), vec2(10.0, 10.0))))
    expect run.exit_code == 0 and run.stdout == page_of("400", "121.08737864077675", "2", [arch])
    expect run.stderr.ends_with(
      step_warning(2) + "\n" + growth_warning("0 0 400 121.08737864077675")
    )
  })
}

test "ink that only touches the page's edge gets no warning" with scenarios {
  with_tool(() => {
    run = run_command("--svg --page 800x600", input: "x,y\n100,1\n130,1\n")
    expect run.exit_code == 0 and run.stdout.contains(`viewBox="0 0 800 600"`)
    expect not run.stderr.contains("warning")
  })
}

// The samples are in the middle of the page, or as far out as right on any of its edges.
test "the SVG shows exactly the page, or the report's last line says what it shows" (jots: Scribble)
    with scenarios {
  (left, top, across, down) =
    each((0, 0, 7, 7), (50, 50, 57, 57), (1, 50, 99, 99), (50, 1, 99, 99), (50, 50, 99, 99))

  rows = "x,y\n" + jots.map(jot => "{left + jot.x},{top + jot.y}\n").join("")
  with_tool(() => {
    run = run_command("--svg --page {across}x{down}", input: rows)
    shown = attribute_in(run.stdout, "viewBox") else panic("it has a box")
    warning = if shown == "0 0 {across} {down}" { "" } else { growth_warning(shown) }
    expect run.exit_code == 0 and run.stderr == run_command("", input: rows).stderr + warning
  })
}
