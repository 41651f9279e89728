// fewer-curves [FILE]
//
// Reads a pen stroke or a whole drawing from the named file, or from standard input. Writes its
// curves to standard output, and a comparison with the old fit to standard error.
import cli
import io
import system
import ./drawing { fit_each, is_fit_of }
import ./name { quoted }
import ./output
import ./page { Page }
import ./stroke { Distance, Pressure, Strokes, Tolerance, Unreadable, is_too_fine }

// Fits each pen stroke with few smooth curve pieces.
data Options {
  file: cli.File?,  // a CSV file with the columns x, y, and optionally stroke, pressure and pin
  tolerance: Tolerance = 1.0,  // how far the curve may be from a sample
  pressure_tolerance: Pressure = 0.02,  // how far the pressure may be from a sample's
  svg: Bool,  // write SVG in place of JSON
  width: Distance?,  // how wide the SVG's line is (twice the tolerance by default)
  page: Page?,  // the page that the SVG shows, as in 800x600 (just the strokes by default)
}
  where svg or width is none or page is none, "--width and --page need --svg",
    svg or width is none, "--width needs --svg",
    svg or page is none, "--page needs --svg"

Options is cli.Cli {
  file as "FILE",
  tolerance as "-t --tolerance DISTANCE",
  pressure_tolerance as "-p --pressure-tolerance AMOUNT",
  width as "--width DISTANCE",
  page as "--page WIDTHxHEIGHT"
}

// At twice the tolerance, the ink covers every sample.
fn Options.format(self) -> output.Format {
  if @svg { :svg(@width else (2.0 * @tolerance), @page) } else { :json }
}

// The curves are for the strokes that were read, at the two tolerances that the user gave.
claim before output.curves(drawing, _) {
  any cli.read<Options>(_, _, _, _, _) returned options {
    any read_strokes(_) returned strokes {
      is_fit_of(drawing, strokes, options.tolerance, options.pressure_tolerance)
    }
  }
}

// If the user gave a page, it's the one that's shown, and every sample is on it.
claim before output.curves(_, format) {
  any cli.read<Options>(_, _, _, _, _) returned options {
    any read_strokes(_) returned strokes {
      if options.page is some(page) {
        page.has_all(strokes) and format is :svg(_, some(shown)) and shown == page
      } else {
        format is :json | :svg(_, none)
      }
    }
  }
}

// They're what's written, and what the report is about.
claim before io.write_stdout(bytes) {
  any output.curves(_, _) returned text { bytes == text.bytes }
}

claim before output.report(drawing, format) {
  any output.curves(written, shown) returned _ {
    identical(drawing, written) and identical(format, shown)
  }
}

fn read_strokes(file: cli.File?) -> Strokes {
  bytes = io.reader_or_stdin(file?.path()).read_all() catch e { fail Unreadable { message: "{e}" } }
  text = bytes.utf8() else fail Unreadable { message: "the stroke isn't UTF-8 text" }
  stroke.parse(text)
}

// Says which stroke is the first that a distance is too fine for, if there is one.
fn too_fine(strokes: Strokes, distance: Distance) -> Text? {
  first = try strokes.first_where(stroke => is_too_fine(stroke.samples, distance))
  subject = if first.name is some(name) { "stroke {quoted(name)}" } else { "these coordinates" }
  "{distance} is too fine for {subject}"
}

fn report_error(exit_code: u8, message: Str) -> u8 {
  io.report(exit_code, "fewer-curves: {system.unquoted_line(message)}")
}

fn main() -> u8 {
  options = cli.read<Options>("fewer-curves") catch e { return cli.report(e) }
  strokes = read_strokes(options.file) catch e { return report_error(2, e.message) }
  if too_fine(strokes, options.tolerance) is some(problem) {
    return report_error(2, "the tolerance {problem}")
  }

  if options.width is some(width) and too_fine(strokes, width) is some(problem) {
    return report_error(2, "the width {problem}")
  }

  if options.page?.find_off_page(strokes) is some((k, i)) {
    place = if strokes[k].name is some(name) { " of stroke {quoted(name)}" } else { "" }
    return report_error(2, "sample {i + 1}{place} is off the page")
  }

  drawing = fit_each(strokes, options.tolerance, options.pressure_tolerance)
  format = options.format()
  io.write_stdout(output.curves(drawing, format)) catch e {
    return report_error(3, "the output is incomplete: {e}")
  }

  io.print_error(output.report(drawing, format))
  0
}
