// Examples of paths that are read from lines.

import totals { MissingName, Totals, parse_path }

test "a blank line is refused, and only the line before it is removed" {
  var hives = Totals.new(), refused = List<Text>()
  hives.state([], 1000)
  hives.state(["North"], 400)
  hives.state(["South", "Bath"], 150)
  for line in "South/Bath\n\n".lines() {
    hives.remove(parse_path(line)) catch MissingName(missing) { refused.push(missing.line) }
  }

  expect refused == [""]
  expect not hives.is_listed(["South", "Bath"]) and hives.is_listed(["South"])
  expect hives.amount(["North"]) == :stated(400) and hives.unexplained([]) == 600
  expect hives.amount([]) == :stated(1000) and hives.amount(["South"]) == :bounded(0, 600)
}

test "a row with a blank town is refused, and its region keeps its figure" {
  var hives = Totals.new(), refused = List<Text>()
  hives.state([], 1000)
  hives.state(parse_path("North"), 400)
  hives.state(parse_path("North/"), 160) catch MissingName(missing) { refused.push(missing.line) }
  expect refused == ["North/"] and hives.amount(["North"]) == :stated(400)
}

test "a line with an empty name is refused" {
  line = each("North/", "/North", "South//Bath", "/")
  expect parse_path(line) fails missing and missing.line == line
}

test "any other line is split at each slash, with nothing trimmed" {
  expect parse_path("North") == ["North"]
  expect parse_path("North / Ayr") == ["North ", " Ayr"]
  expect parse_path(" ") == [" "]
}

test "a hidden character alone is a name" {
  expect parse_path("North/\u{200b}") == ["North", "\u{200b}"]
}

test "a path that's given directly may be empty, or have an empty name" {
  var hives = Totals.new()
  hives.state(["North"], 400)
  hives.state(["North", ""], 160)
  expect hives.amount(["North"]) == :stated(400) and hives.unexplained(["North"]) == 240
  hives.remove([])
  expect hives == Totals.new()
}
