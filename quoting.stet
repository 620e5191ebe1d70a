// Quotes text for printing, so that a reader can see every character of it.

import json
import unicode

// Returns a JSON string that has no hidden character. JSON itself only has to escape a few of them.
pub fn quoted(text: Str) -> Text {
  var escaped = ""
  for char in json.quote(text).chars {
    if is_hidden(char) {
      for unit in "{char}".to_utf16() { escaped.add("\\u{Int(unit).hex(4)}") }
    } else {
      escaped.push_char(char)
    }
  }

  escaped
}

// Most names are ASCII, which is quicker to search, and where only the controls are hidden.
pub fn has_hidden(name: Str) -> Bool {
  if name.is_ascii() { name.has_controls() } else { name.chars.any(is_hidden) }
}

// Whether a reader could miss the character, or take it for a plain space or the end of the line.
fn is_hidden(char: Char) -> Bool {
  unicode.is_default_ignorable(char) or not unicode.is_printable(char)
}
