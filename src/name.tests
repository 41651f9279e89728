test quoted {
  "far"        => `"far"`
  `a "b" \ é`  => `"a \"b\" \\ é"`
  "a\u{200f}"  => "\"a\\u200f\""
  "\u{10fe80}" => "\"\\udbff\\ude80\""
}

test "a quoted name reads back as JSON, and is safe to print" (name: Text) {
  expect json.decode<Text>(quoted(name)) == name
  expect not quoted(name).chars.any(char => char.is_unsafe_to_print())
}
