// Runs the package at sizes that would show a cost that grows with the map, or a recursion.

import totals { Range, Refusal, Totals }

fn check(is_true: Bool, what: Str) {
  if not is_true { panic("wrong answer: {what}") }
}

// Fills a closed total whose million towns are spread over some regions, and reads each one back.
fn fill(regions: Int) {
  towns = 1_000_000
  var totals = Totals.new()
  totals.state([], 3 * towns)
  for town in 0..towns { totals.list(["region {town % regions}", "town {town}"]) }
  for region in totals.children([]) { totals.close([region]) }
  totals.close([])

  for town in 1..towns {
    path: List<Text> = ["region {town % regions}", "town {town}"]
    check(totals.amount(path) == :bounded(0, 3 * (towns - town + 1)), "an unknown town")
    totals.state(path, 3)
  }

  check(totals.amount(["region 0", "town 0"]) == :deduced(3), "the last town")
  empty(edit totals, towns, regions)
}

// Takes those towns out again, by the calls that filling doesn't make.
fn empty(edit totals: Totals, towns: Int, regions: Int) {
  totals.reopen([])
  for town in 1..towns {
    path: List<Text> = ["region {town % regions}", "town {town}"]
    spare = 3 * town
    check(totals.unexplained([]) == spare, "the remainder")
    check(refusal_of(edit totals, path, spare + 4)?.reason == :exceeded(1), "a refused correction")
    check(totals.withdraw(path) == Range.exactly(3), "a withdrawn figure")
    totals.remove(path)
    check(not totals.is_listed(path), "a removed town")
  }

  check(totals.children(["region 0"]) == ["town 0"], "the town that's left")
}

fn refusal_of(edit totals: Totals, path: [Text], amount: Int) -> Refusal? {
  totals.state(path, amount) catch refusal { return refusal }
  none
}

fn descend(depth: Int) {
  path = List.filled_by(depth, level => "level {level}")
  var totals = Totals.new()
  totals.state([], 10)
  totals.state(path, 4)
  check(totals.amount(path[..depth - 1]) == :bounded(4, 10), "a deep category")

  totals.state(path[..depth - 1], 5)
  refusal = refusal_of(edit totals, path, 7) else panic("a deep correction was accepted")
  check(refusal.category == path[..depth - 1] and refusal.reason == :exceeded(2), "a deep refusal")
  totals.withdraw(path[..depth - 1])

  earlier = copy totals
  totals.remove(path[..1])
  check(totals.unexplained([]) == 10 and earlier.unexplained([]) == 6, "a deep removal")
}

// The towns' greatest amounts add up to far more than an Int holds, and then to just over the
// total.
fn fill_with_ranges(towns: Int) {
  var totals = Totals.new()
  for town in 0..towns { totals.state_range(["town {town}"], 1, Int.max_value()) }
  totals.close([])
  check(totals.amount([]) == :bounded(towns, none), "a sum of the largest ranges")

  totals.state([], 14 * towns - 2)
  for town in 0..towns { totals.state_rounded(["town {town}"], 10, 10) }
  for town in 0..towns {
    check(totals.amount(["town {town}"]) == :bounded(12, 14), "a rounded town")
  }

  check(totals.remainder([]) == Range.exactly(2 * towns - 2), "a rounded table's remainder")
}

// Several levels have ranges, and the refusal comes from the farthest.
fn descend_through_ranges(depth: Int) {
  path = List.filled_by(depth, level => "level {level}")
  var totals = Totals.new()
  totals.state_range([], 0, 10)
  totals.state_range(path, 1, 4)
  for level in [1, depth / 2, depth - 1] {
    totals.state_range(path[..level], 2, 20 + level)
    totals.close(path[..level])
  }

  check(totals.amount(path) == :bounded(2, 4), "a deep range")
  check(totals.remainder(path[..depth - 1]) == Range { least: 0, greatest: 2 }, "a deep remainder")
  refusal = refusal_of(edit totals, path, 11) else panic("a deep excess was accepted")
  check(refusal.category.is_empty() and refusal.reason == :exceeded(1), "a distant refusal")
}

// Renames each town of a closed region, and then the region, and then replaces that.
fn rename_widely(towns: Int) {
  var totals = Totals.new()
  for town in 0..towns { totals.state(["Nrth", "twon {town}"], 3) }
  totals.close(["Nrth"])
  for town in 0..towns {
    check(not totals.rename(["Nrth", "twon {town}"], "town {town}"), "a renamed town")
  }

  check(not totals.rename(["Nrth"], "North"), "a renamed region")
  check(totals.amount(["North"]) == :deduced(3 * towns), "a renamed region's amount")
  for town in 0..towns {
    check(totals.amount(["North", "town {town}"]) == :stated(3), "a town under its new names")
  }

  totals.state(["Nroth"], 7)
  check(totals.rename(["Nroth"], "North"), "a replaced region")
  check(totals.amount([]) == :bounded(7, none), "the total without the towns")
}

// Renames both ends of a path, and then replaces all of it.
fn rename_deeply(depth: Int) {
  var path = List.filled_by(depth, level => "level {level}"), totals = Totals.new()
  totals.state(path, 4)
  check(not totals.rename(path, "bottom"), "a deep rename")
  check(not totals.rename(path[..1], "top"), "a rename above a deep path")
  path[0] = "top"
  path[depth - 1] = "bottom"
  check(totals.amount(path) == :stated(4), "a deep category under its new names")

  totals.list(["other"])
  check(totals.rename(["other"], "top") and not totals.is_listed(path), "a deep replacement")
}

fn main() {
  fill(regions: 1)
  fill(regions: 1000)
  descend(1_000_000)
  fill_with_ranges(1_000_000)
  descend_through_ranges(1_000_000)
  rename_widely(1_000_000)
  rename_deeply(1_000_000)
}
