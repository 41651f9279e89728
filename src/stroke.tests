fn problem(text: Str) -> Text {
  _ = parse(text) catch e { return e.message }
  "none"
}

fn lone_samples(text: Str) -> Samples {
  strokes = parse(text)
  expect strokes.size == 1 and strokes[0].name is none
  strokes[0].samples
}

test "columns may come in any order, with spaces and capitals" {
  expect lone_samples("Pin, y, x, pressure\r\n1, 2, -1.5, 0.25\r\n,4,3e2,1\r\n") == [
    Sample { point: vec2(-1.5, 2.0), pressure: 0.25, is_pinned: true },
    Sample { point: vec2(300.0, 4.0), pressure: 1.0, is_pinned: false },
  ]
}

test "a mouse stroke has full pressure and no pins" {
  expect lone_samples("x,y\n1,2")
    == [Sample { point: vec2(1.0, 2.0), pressure: 1.0, is_pinned: false }]
}

test "a coordinate is read exactly" (x: Coordinate, y: Coordinate) {
  expect lone_samples("x,y\n{x},{y}")[0].point == vec2(F64(x), F64(y))
}

test "a coordinate that arithmetic can't use is refused" {
  cell = each("", "one", "nan", "inf", "1e101", "-1e101", "1e999")
  expect problem("x,y\n0,0\n1,{cell}") == "line 3: y must be a number from -1e100 to 1e100"
}

test "a pressure that's blank or out of range is refused" {
  cell = each("", "-0.1", "1.01", "nan")
  expect problem("x,y,pressure\n0,0,{cell}") == "line 2: pressure must be a number from 0 to 1"
}

test "other mistakes are named" {
  expect problem("") == "the stroke has no samples"
  expect problem("x,y\n") == "the stroke has no samples"
  expect problem("x\n1") == "the column y is missing"
  expect problem("x,y,pinned\n1,2,1") == `the column "pinned" isn't stroke, x, y, pressure or pin`
  expect problem("x,y,pin\n1,2,yes") == "line 2: pin must be 1, 0 or blank"
  expect problem("x,y\n1,2,3").contains("line 2")
  expect problem("stroke,x,y\n") == "the drawing has no strokes"
}

type Label = plain | padded | capital | spaced

table cell_of(label: Label) -> (Str, Str) {
  :plain   => ("a", "a")
  :padded  => (" \ta\u{a0}", "a")
  :capital => ("A", "A")
  :spaced  => (`"a,  b"`, "a,  b")
}

test "consecutive rows with one name are a stroke, unless the name was used before" (
  labels: List<Label>,
) {
  if labels.is_empty() { return }

  names = labels.map(label => cell_of(label).1)
  text =
    "x, Stroke ,y\n" + List.filled_by(labels.size, i => "{i},{cell_of(labels[i]).0},0\n").join("")
  for i in 1..names.size {
    if names[i] != names[i - 1] and names[..i].has(names[i]) {
      expect problem(text) == "line {i + 2}: stroke \"{names[i]}\" comes back after another"
      return
    }
  }

  strokes = parse(text)
  var row = 0
  for k, stroke in strokes {
    expect k == 0 or stroke.name != strokes[k - 1].name
    for sample in stroke.samples {
      expect stroke.name == names[row] and sample.point.x == F64(row)
      row += 1
    }
  }

  expect row == labels.size
}

// These are the 25 characters that Unicode calls White_Space.
test "all of Unicode's spaces are trimmed from a name" {
  spaces = "\t\n\u{b}\u{c}\r \u{85}\u{a0}\u{1680}\u{2028}\u{2029}\u{202f}\u{205f}\u{3000}"
    + "\u{2000}\u{2001}\u{2002}\u{2003}\u{2004}\u{2005}\u{2006}\u{2007}\u{2008}\u{2009}\u{200a}"

  for space in spaces.chars {
    expect parse("stroke,x,y\n\"{space}a{space}\",0,0")[0].name == "a"
  }

  expect parse("stroke,x,y\n\u{200b}a\u{feff},0,0")[0].name == "\u{200b}a\u{feff}"
}

test "a blank name is refused" {
  cell = each("", " ", `""`, "\t", "\u{a0}\u{3000}")
  expect problem("stroke,x,y\na,0,0\n\n{cell},1,1") == "line 4: a stroke's name can't be blank"
}

test "a name is refused just if it has a control character, or one that XML can't hold" {
  for code in List.filled_by(0x200, i => i)
      + [0x2028, 0xd7ff, 0xe000, 0xfffd, 0xfffe, 0xffff, 0x1ffff, 0x10ffff] {
    char = Char.of(u32(code)) else panic("none is a surrogate")
    cell = "a{char}b".replace(`"`, `""`)
    text = "stroke,x,y\n\"{cell}\",0,0"
    if unicode.category(char) is :control or code is 0xfffe | 0xffff {
      expect problem(text)
        == "line 2: a stroke's name can't have a control character, U+FFFE or U+FFFF"
    } else {
      expect parse(text)[0].name == "a{char}b"
    }
  }
}
