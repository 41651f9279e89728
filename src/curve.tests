import vectors { vec2 }

fn point(pair: (i8, i8)) -> Point { vec2(F64(pair.0), F64(pair.1)) }

// A Fit's claims rest on `at`, so it's compared with a different construction.
test "a cubic agrees with de Casteljau's construction" (controls: [(i8, i8); 4], step: u8) {
  [a, b, c, d] = controls.map(point) else panic("there are four")
  t = F64(step) / 255.0
  (ab, bc, cd) = (a.mix(b, t), b.mix(c, t), c.mix(d, t))
  expected = ab.mix(bc, t).mix(bc.mix(cd, t), t)

  cubic = Cubic { start: a, start_handle: b, end_handle: c, end: d }
  expect (cubic.at(t) - expected).length() < 1e-10
  expect cubic.at(0.0) == a and cubic.at(1.0) == d
}

test "a part follows the curve that it was cut from" (controls: [(i8, i8); 4], step: u8) {
  [a, b, c, d] = controls.map(point) else panic("there are four")
  cubic = Cubic { start: a, start_handle: b, end_handle: c, end: d }
  t = F64(step) / 255.0
  expect (cubic.part(0.25, 0.75).at(t) - cubic.at(0.25 + t / 2.0)).length() < 1e-10
}
