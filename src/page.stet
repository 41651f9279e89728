// The artist's page, which runs from 0 to its width in x, and from 0 to its height in y.
import ./stroke { Stroke, Tolerance }

pub data Page { width: Tolerance, height: Tolerance }

pub Page is Shown {
  fn text(self) -> Text { "{@width}x{@height}" }
}

pub Page is FromText {
  misfit = "must be two numbers from 1e-100 to 1e100, such as 800x600"

  fn read(text: Str) -> Page? {
    (across, down) = text.cut('x')
    Page { width: try read_side(across), height: try read_side(try down) }
  }
}

fn read_side(text: Str) -> Tolerance? { Tolerance.of(try text.to_float()) }

// Returns the index of the first stroke that leaves the page, and of its first sample that's off.
pub fn Page.find_stray(self, strokes: [Stroke]) -> (Size, Size)? {
  for k, stroke in strokes {
    for i, sample in stroke.samples {
      point = sample.point
      if point.x < 0.0 or point.x > @width or point.y < 0.0 or point.y > @height { return (k, i) }
    }
  }

  none
}
