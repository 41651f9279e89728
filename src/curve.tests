import vectors { vec2 }
import ./testing/cubics { cubic_with, grid_cubic, point_of }
import ./testing/slow_models { de_casteljau }

// A Fit's claims rest on `at`, so it's compared with a different construction.
test "a cubic agrees with de Casteljau's construction" (controls: [(i8, i8); 4], step: u8) {
  (cubic, t) = (grid_cubic(controls), F64(step) / 255.0)
  expect (cubic.at(t) - de_casteljau(controls.map(point_of), t)).length() < 1e-10
  expect cubic.at(0.0) == point_of(controls[0]) and cubic.at(1.0) == point_of(controls[3])
}

test "a part follows the curve that it was cut from" (controls: [(i8, i8); 4], step: u8) {
  (cubic, t) = (grid_cubic(controls), F64(step) / 255.0)
  expect (cubic.part(0.25, 0.75).at(t) - cubic.at(0.25 + t / 2.0)).length() < 1e-10
}

test "the extremes reach just as far as a walk along the curve" (controls: [(i8, i8); 4]) {
  size = each(1.0, 0.1, 1e-100, 1e100)
  cubic = cubic_with(controls.map(pair => point_of(pair) * size))
  walk = List.filled_by(501, step => cubic.at(F64(step) / 500.0))

  for way in [vec2(1.0, 0.0), vec2(-1.0, 0.0), vec2(0.0, 1.0), vec2(0.0, -1.0)] {
    (some(found), some(walked)) = (
      cubic.extremes().map(extreme => extreme.dot(way)).max(),
      walk.map(step => step.dot(way)).max(),
    ) else panic("neither is empty")

    // The walk may step over the very tip.
    expect -1e-10 <= (found - walked) / size <= 2e-3
  }
}

test "an arch is highest at three quarters of its handles, and a level line stays level" {
  arch = Cubic {
    start: vec2(0.0, 0.0),
    start_handle: vec2(0.0, 8.0),
    end_handle: vec2(6.0, 8.0),
    end: vec2(6.0, 0.0),
  }

  expect arch.extremes() == [vec2(3.0, 6.0), arch.start, arch.end]

  y = F64(each(1..50)) / 10.0
  retraced = Cubic {
    start: vec2(0.0, y),
    start_handle: vec2(17.0, y),
    end_handle: vec2(-9.0, y),
    end: vec2(5.0, y),
  }

  expect retraced.extremes().map(extreme => extreme.y) == [y, y, y, y]
}
