// The name of a stroke in a drawing.
import json

// Any name can be written in XML, and reads back the same.
pub type Name = Text where not it.is_empty() and it.chars.all(is_allowed)

// XML can't hold U+FFFE or U+FFFF, and the rest are the control characters.
fn is_allowed(char: Char) -> Bool {
  char is not '\u{0}'..='\u{1f}' | '\u{7f}'..='\u{9f}' | '\u{fffe}' | '\u{ffff}'
}

// Returns a name as a JSON string, for a message. JSON may leave a character such as a direction
// mark as it is, but standard error would then escape it in a way that isn't JSON.
pub fn quoted(name: Str) -> Text {
  var text = ""
  for char in json.quote(name).chars {
    if char.is_unsafe_to_print() {
      for unit in "{char}".to_utf16() { text.add("\\u{Int(unit).hex(4)}") }
    } else {
      text.push_char(char)
    }
  }

  text
}
