// How answers, ranges and refusals are printed.

import json
import totals { Answer, MissingName, Range, Reason, Refusal, Totals, parse_path }
import unicode

test "an answer can be printed" {
  expect "{Answer.stated(3)}, {Answer.deduced(0)}" == "3 (stated), 0 (deduced)"
  expect "{Answer.bounded(1, 2)}" == "1 to 2 (bounded)"
  expect "{Answer.bounded(1, none)}" == "1 or more (bounded)"
}

test "a range can be printed" {
  expect "{Range.exactly(3)}" == "3"
  expect "{Range { least: 1, greatest: 4 }}" == "1 to 4"
  expect "{Range { least: 500, greatest: none }}" == "500 or more"
}

fn printed(category: [Text], reason: Reason) -> Text { "{Refusal { category, reason }}" }

test "a refusal can be printed, whatever its reason" {
  expect printed([], :negative) == "the whole map: an amount can't be negative"
  expect printed(["A"], :least_above_greatest) == "A: a range's least can't be above its greatest"
  expect printed(["A"], :unit_below_one) == "A: a rounded figure's unit can't be below 1"
  expect printed(["A"], :not_a_multiple) == "A: a rounded figure has to be a multiple of its unit"
  expect printed(["a", "b"], :exceeded(2))
    == "a > b: the amounts beneath it would exceed its total by 2"
  expect printed(["a"], :short(2)) == "a: the amounts beneath it would fall 2 short of its total"
  expect printed(["a"], :closed_to("b")) == "a: it's closed, and doesn't list b"
  expect printed([], :too_large)
    == "the whole map: the figures would add up to more than 9223372036854775807"
  expect printed(["South", "Bath"], :not_listed) == "South > Bath: it isn't listed"
  expect printed([], :no_name) == "the whole map: it has no name"
}

test "a printed refusal can't be taken for one about another category" {
  expect printed(["Wales", "Age > 65"], :negative)
    == `Wales > "Age > 65": an amount can't be negative`
  expect printed([""], :negative) == `"": an amount can't be negative`
  expect printed(["the whole map"], :negative) == `"the whole map": an amount can't be negative`
  expect printed(["Mid Wales"], :closed_to("Powys "))
    == `Mid Wales: it's closed, and doesn't list "Powys "`

  // A spreadsheet may leave a byte order mark or a no-break space at one end of a name.
  (name, shown) = each(
    ("\u{feff}", `"\ufeff"`),
    ("\u{feff}Powys", `"\ufeffPowys"`),
    ("Powys\u{a0}", `"Powys\u00a0"`),
  )
  expect printed([name], :negative) == "{shown}: an amount can't be negative"
}

test "a name that only looks like a listed one is shown with what it hides" {
  (name, shown) = each(
    ("Bath\u{200e}", `"Bath\u200e"`),
    ("Ba\u{ad}th", `"Ba\u00adth"`),
    ("Old\u{a0}Bath", `"Old\u00a0Bath"`),
    ("Ba\u{85}\u{2028}\u{2029}th", `"Ba\u0085\u2028\u2029th"`),
    ("Bath\u{fe0f}", `"Bath\ufe0f"`),
    ("Bath\u{e0001}", `"Bath\udb40\udc01"`),
  )

  var totals = Totals.new()
  for town in ["Bath", "Old Bath"] { totals.list([town]) }
  totals.close([])
  expect totals.state([name], 1) fails refusal
    and refusal.reason == :closed_to(name)
    and "{refusal}" == "the whole map: it's closed, and doesn't list {shown}"
}

test "a category's hidden characters are escaped, and its visible ones aren't" {
  (region, town, shown) = each(
    ("Old Town", "Zü\u{200b}rich", `Old Town > "Zü\u200brich"`),
    ("Zürich", "東京", "Zürich > 東京"),
    ("Old Town", "Ba\tth", `Old Town > "Ba\tth"`),
  )

  var totals = Totals.new()
  expect totals.state([region, town], -1) fails refusal
    and "{refusal}" == "{shown}: an amount can't be negative"
}

test "a backslash alone doesn't bring quotes" {
  (name, shown) = each((`A\B`, `A\B`), (`A\B:`, `"A\\B:"`), ("Ba\u{7f}th", `"Ba\u007fth"`))
  var totals = Totals.new()
  totals.close([])
  expect totals.state([name], 1) fails refusal
    and "{refusal}" == "the whole map: it's closed, and doesn't list {shown}"
}

test "a refused line is shown with what it hides" {
  expect parse_path("/Ba\u{ad}th") fails missing
    and "{missing}" == `the line "/Ba\u00adth" has a missing name`
}

// The rest of this file reads what's printed back as a person would, whatever its names hold.

// Names are mostly built from the pieces that a refusal is printed with, and from hidden ones.
const pieces: List<Text> = [
  "a",
  " ",
  ">",
  ":",
  "\"",
  "\\",
  "\n",
  "the whole map",
  "u200e",
  "\u{200e}",
  "\u{e0001}",
]

type Pick = Int where 0 <= it <= 10
type Name = built(List<Pick>) | other(Text)

fn Name.spelling(self) -> Text {
  match self {
    :built(picks) => picks.map(pick => pieces[pick]).join("")
    :other(text) => text
  }
}

// This goes by each character's general category, which the package doesn't.
fn is_hidden(char: Char) -> Bool {
  is_graphic = char == ' ' or unicode.category(char).label[0] is 'L' | 'M' | 'N' | 'P' | 'S'
  unicode.is_default_ignorable(char) or not is_graphic
}

const separators = ascii_set(">:")

// Returns the name that the text begins with, and what follows it. Outside quotes, a reader can't
// see an empty name, or the spaces around one.
fn read_name(text: Str) -> (Text, Str) {
  if not text.starts_with("\"") {
    end = text.find_in(separators) else text.size
    expect not text[..end].is_blank()
    return (text[..end].trim(), text[end..])
  }

  var end = 1
  while text[end] != '"' {
    end += if text[end] == '\\' { 2 } else { 1 }
  }

  (json.decode<Text>(text[..end + 1]), text[end + 1..].trim_start())
}

// Returns the category that a refusal begins with, and its reason.
fn read_category(text: Str) -> (List<Text>, Str) {
  if text.strip_prefix("the whole map: ") is some(reason) { return ([], reason) }

  var path = List<Text>(), unread = text
  loop {
    (name, rest) = read_name(unread)
    path.push(name)
    if rest.strip_prefix(": ") is some(reason) { return (path, reason) }
    unread = rest.strip_prefix("> ") else panic("a name is followed by a separator")
  }
}

fn check_reads_back(category: [Text], child: Text) {
  line = printed(category, :closed_to(child))
  expect line.lines() == [line] and not line.chars.any(is_hidden)

  (path, reason) = read_category(line)
  expect path == category
  rest = reason.strip_prefix("it's closed, and doesn't list ") else panic("the reason is {reason}")
  expect read_name(rest) == (child, "")
}

test "a refusal is one line with nothing hidden, from which its names can be read back" (
  names: List<Name>,
  child: Name,
) {
  check_reads_back(names.map(name => name.spelling()), child.spelling())
}

test "every hidden character is escaped, and any other is left as it is" {
  plane = each(0..17)
  for code in plane * 0x10000..(plane + 1) * 0x10000 {
    char = Char.of(u32(code)) else continue
    name = "a{char}b"
    if is_hidden(char) or char is '>' | ':' | '"' {
      check_reads_back([name], "{char}")
    } else {
      expect printed([name], :not_listed) == "{name}: it isn't listed"
    }
  }
}

test "a line with a missing name is printed with nothing hidden, and can be read back" (
  line: Name,
) {
  shown = "{MissingName { line: line.spelling() }}"
  expect not shown.chars.any(is_hidden)
  expect read_name(shown.trim_prefix("the line ")) == (line.spelling(), "has a missing name")
}
