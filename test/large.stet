// Runs the package at sizes that would show a cost that grows with the map, or a recursion.

import totals { Totals }

fn check(is_true: Bool, what: Str) {
  if not is_true { panic("wrong answer: {what}") }
}

// Fills a closed total whose million towns are spread over some regions, and reads each one back.
fn fill(regions: Int) {
  towns = 1_000_000
  var totals = Totals.new()
  totals.state([], 3 * towns)
  for town in 0..towns { totals.list(["region {town % regions}", "town {town}"]) }
  for region in totals.children([]) { totals.close([region]) }
  totals.close([])

  for town in 1..towns {
    path: List<Text> = ["region {town % regions}", "town {town}"]
    check(totals.amount(path) == :bounded(0, 3 * (towns - town + 1)), "an unknown town")
    totals.state(path, 3)
  }

  check(totals.amount(["region 0", "town 0"]) == :deduced(3), "the last town")
}

fn descend(depth: Int) {
  path = List.filled_by(depth, level => "level {level}")
  var totals = Totals.new()
  totals.state([], 10)
  totals.state(path, 4)
  check(totals.amount(path[..depth - 1]) == :bounded(4, 10), "a deep category")

  earlier = copy totals
  totals.remove(path[..1])
  check(totals.unexplained([]) == 10 and earlier.unexplained([]) == 6, "a deep removal")
}

fn main() {
  fill(regions: 1)
  fill(regions: 1000)
  descend(1_000_000)
}
