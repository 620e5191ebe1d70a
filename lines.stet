// Reads a path from a line of text. It's a part of totals so that callers get it from there.

part of totals

// A line that isn't a path, since one of its names is empty.
pub data MissingName { line: Text }

MissingName is Shown {
  fn text(self) -> Text { "the line {quoting.quoted(@line)} has a missing name" }
}

// Reads a path from a line, such as "Wales/Cardiff". It's split at each slash, and nothing is
// trimmed. It fails if any name is empty, so no line means the whole map.
pub fn parse_path(line: Str) -> List<Text> fails MissingName {
  claim fails == line.bytes.parts('/').any(name => name.size == 0)

  // The path is all that the line says, so it's never an ancestor of the category that was meant.
  claim if succeeds { result.join("/") == line }
  claim if succeeds {
    result.size > 0 and every name in result { name.size > 0 and not name.has('/') }
  }

  path = line.split('/').map(name => copy name)
  proof parts_rejoin(line.bytes, path.map(name => name.bytes), "/")
  if path.has("") { fail MissingName { line } }
  path
}
