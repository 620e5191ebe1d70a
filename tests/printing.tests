// Reads printed refusals back as a person would, whatever their names hold.

import json
import totals { MissingName, Refusal, Totals, parse_path }
import unicode

// Names are mostly built from the pieces that a refusal is printed with, and from hidden ones.
const pieces: List<Text> = [
  "a",
  " ",
  ">",
  ":",
  "\"",
  "\\",
  "\n",
  "the whole map",
  "u200e",
  "\u{200e}",
  "\u{e0001}",
]

type Pick = Int where 0 <= it <= 10
type Name = built(List<Pick>) | other(Text)

fn Name.spelling(self) -> Text {
  match self {
    :built(picks) => picks.map(pick => pieces[pick]).join("")
    :other(text) => text
  }
}

// This goes by each character's general category, which the package doesn't.
fn is_hidden(char: Char) -> Bool {
  is_graphic = char == ' ' or unicode.category(char).label[0] is 'L' | 'M' | 'N' | 'P' | 'S'
  unicode.is_default_ignorable(char) or not is_graphic
}

const separators = ascii_set(">:")

// Returns the name that the text begins with, and what follows it. Outside quotes, a reader can't
// see an empty name, or the spaces around one.
fn read_name(text: Str) -> (Text, Str) {
  if not text.starts_with("\"") {
    end = text.find_in(separators) else text.size
    expect not text[..end].is_blank()
    return (text[..end].trim(), text[end..])
  }

  var end = 1
  while text[end] != '"' {
    end += if text[end] == '\\' { 2 } else { 1 }
  }

  (json.decode<Text>(text[..end + 1]), text[end + 1..].trim_start())
}

// Returns the category that a refusal begins with, and its reason.
fn read_category(text: Str) -> (List<Text>, Str) {
  if text.strip_prefix("the whole map: ") is some(reason) { return ([], reason) }

  var path = List<Text>(), unread = text
  loop {
    (name, rest) = read_name(unread)
    path.push(name)
    if rest.strip_prefix(": ") is some(reason) { return (path, reason) }
    unread = rest.strip_prefix("> ") else panic("a name is followed by a separator")
  }
}

fn check_reads_back(category: [Text], child: Text) {
  line = "{Refusal { category, reason: :closed_to(child) }}"
  expect line.lines() == [line] and not line.chars.any(is_hidden)

  (path, reason) = read_category(line)
  expect path == category
  rest = reason.strip_prefix("it's closed, and doesn't list ") else panic("the reason is {reason}")
  expect read_name(rest) == (child, "")
}

test "a refusal is one line with nothing hidden, from which its names can be read back" (
  names: List<Name>,
  child: Name,
) {
  check_reads_back(names.map(name => name.spelling()), child.spelling())
}

test "every hidden character is escaped, and any other is left as it is" {
  plane = each(0..17)
  for code in plane * 0x10000..(plane + 1) * 0x10000 {
    char = Char.of(u32(code)) else continue
    name = "a{char}b"
    if is_hidden(char) or char is '>' | ':' | '"' {
      check_reads_back([name], "{char}")
    } else {
      expect "{Refusal { category: [name], reason: :not_listed }}" == "{name}: it isn't listed"
    }
  }
}

test "a line with a missing name is printed with nothing hidden, and can be read back" (
  line: Name,
) {
  printed = "{MissingName { line: line.spelling() }}"
  expect not printed.chars.any(is_hidden)
  expect read_name(printed.trim_prefix("the line ")) == (line.spelling(), "has a missing name")
}

test "a name that only looks like a listed one is shown with what it hides" {
  (name, shown) = each(
    ("Bath\u{200e}", `"Bath\u200e"`),
    ("Ba\u{ad}th", `"Ba\u00adth"`),
    ("Old\u{a0}Bath", `"Old\u00a0Bath"`),
    ("Ba\u{85}\u{2028}\u{2029}th", `"Ba\u0085\u2028\u2029th"`),
    ("Bath\u{fe0f}", `"Bath\ufe0f"`),
    ("Bath\u{e0001}", `"Bath\udb40\udc01"`),
  )

  var totals = Totals.new()
  for town in ["Bath", "Old Bath"] { totals.list([town]) }
  totals.close([])
  expect totals.state([name], 1) fails refusal
    and refusal.reason == :closed_to(name)
    and "{refusal}" == "the whole map: it's closed, and doesn't list {shown}"
}

test "a category's hidden characters are escaped, and its visible ones aren't" {
  (region, town, shown) = each(
    ("Old Town", "Zü\u{200b}rich", `Old Town > "Zü\u200brich"`),
    ("Zürich", "東京", "Zürich > 東京"),
    ("Old Town", "Ba\tth", `Old Town > "Ba\tth"`),
  )

  var totals = Totals.new()
  expect totals.state([region, town], -1) fails refusal
    and "{refusal}" == "{shown}: an amount can't be negative"
}

test "a backslash alone doesn't bring quotes" {
  (name, shown) = each((`A\B`, `A\B`), (`A\B:`, `"A\\B:"`), ("Ba\u{7f}th", `"Ba\u007fth"`))
  var totals = Totals.new()
  totals.close([])
  expect totals.state([name], 1) fails refusal
    and "{refusal}" == "the whole map: it's closed, and doesn't list {shown}"
}

test "a refused line is shown with what it hides" {
  expect parse_path("/Ba\u{ad}th") fails missing
    and "{missing}" == `the line "/Ba\u00adth" has a missing name`
}
