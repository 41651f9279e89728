// The artist's page, which runs from 0 to its width in x, and from 0 to its height in y.
import ./stroke { Tolerance }

pub data Page { width: Tolerance, height: Tolerance }

pub Page is Shown {
  fn text(self) -> Text { "{@width}x{@height}" }
}

pub Page is FromText {
  misfit = "must be two numbers from 1e-100 to 1e100, such as 800x600"

  fn read(text: Str) -> Page? {
    (across, down) = text.cut('x')
    Page { width: try read_side(across), height: try read_side(try down) }
  }
}

fn read_side(text: Str) -> Tolerance? { Tolerance.of(try text.to_float()) }
