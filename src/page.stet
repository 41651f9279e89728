// The artist's page, which runs from 0 to its width in x, and from 0 to its height in y.
import ./stroke { Distance, Sample, Stroke }

pub data Page { width: Distance, height: Distance }

pub Page is Shown {
  fn text(self) -> Text { "{@width}x{@height}" }
}

pub Page is FromText {
  misfit = "must be two numbers from 1e-100 to 1e100, such as 800x600"

  fn read(text: Str) -> Page? {
    (across, down) = text.cut('x')
    Page { width: try read_side(across), height: try read_side(try down) }
  }
}

fn read_side(text: Str) -> Distance? { Distance.of(try text.to_float()) }

spec fn Page.has(self, sample: Sample) -> Bool {
  0.0 <= sample.point.x <= @width and 0.0 <= sample.point.y <= @height
}

pub spec fn Page.has_all(self, strokes: [Stroke]) -> Bool {
  every stroke in strokes {
    every sample in stroke.samples { @has(sample) }
  }
}

// Returns the index of the first stroke that leaves the page, and of its first sample that's off.
pub fn Page.find_off_page(self, strokes: [Stroke]) -> (Size, Size)? {
  claim (result is none) == @has_all(strokes)
  claim if result is some((k, i)) {
    not @has(strokes[k].samples[i])
      and @has_all(strokes[..k])
      and every earlier in strokes[k].samples[..i] { @has(earlier) }
  }

  for k, stroke in strokes {
    for i, sample in stroke.samples {
      point = sample.point
      if not (0.0 <= point.x <= @width and 0.0 <= point.y <= @height) { return (k, i) }
    }
  }

  none
}
