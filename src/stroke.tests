fn problem(text: Str) -> Text {
  _ = parse(text) catch e { return e.message }
  "none"
}

test "columns may come in any order, with spaces and capitals" {
  expect parse("Pin, y, x, pressure\r\n1, 2, -1.5, 0.25\r\n,4,3e2,1\r\n") == [
    Sample { point: vec2(-1.5, 2.0), pressure: 0.25, is_pinned: true },
    Sample { point: vec2(300.0, 4.0), pressure: 1.0, is_pinned: false },
  ]
}

test "a mouse stroke has full pressure and no pins" {
  expect parse("x,y\n1,2") == [Sample { point: vec2(1.0, 2.0), pressure: 1.0, is_pinned: false }]
}

test "a coordinate is read exactly" (x: Coordinate, y: Coordinate) {
  expect parse("x,y\n{x},{y}")[0].point == vec2(F64(x), F64(y))
}

test "a coordinate that arithmetic can't use is refused" {
  cell = each("", "one", "nan", "inf", "1e101", "-1e101", "1e999")
  expect problem("x,y\n0,0\n1,{cell}") == "line 3: y must be a number from -1e100 to 1e100"
}

test "a pressure that's blank or out of range is refused" {
  cell = each("", "-0.1", "1.01", "nan")
  expect problem("x,y,pressure\n0,0,{cell}") == "line 2: pressure must be a number from 0 to 1"
}

test "other mistakes are named" {
  expect problem("") == "the stroke has no samples"
  expect problem("x,y\n") == "the stroke has no samples"
  expect problem("x\n1") == "the column y is missing"
  expect problem("x,y,pinned\n1,2,1") == `the column "pinned" isn't x, y, pressure or pin`
  expect problem("x,y,pin\n1,2,yes") == "line 2: pin must be 1, 0 or blank"
  expect problem("x,y\n1,2,3").contains("line 2")
}
