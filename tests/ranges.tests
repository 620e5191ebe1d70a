// Examples of figures that are ranges.

import totals { Range, Refusal, Totals }

const most = Int.max_value()

test "a suppressed cell narrows its sibling, and is narrowed by it" {
  var totals = Totals.new()
  totals.state([], 100)
  totals.state(["Ayr"], 90)
  totals.state_range(["Bath"], 1, 4)
  totals.list(["Cork"])
  totals.close([])
  expect totals.amount(["Cork"]) == :bounded(6, 9)

  totals.state(["Cork"], 6)
  expect totals.amount(["Bath"]) == :deduced(4)
  expect totals.figure(["Bath"]) == Range { least: 1, greatest: 4 }

  totals.withdraw(["Cork"])
  expect totals.amount(["Bath"]) == :bounded(1, 4)

  expect totals.withdraw(["Bath"]) == Range { least: 1, greatest: 4 }
  expect totals.amount(["Bath"]) == :bounded(0, 10) and totals.amount(["Cork"]) == :bounded(0, 10)
}

test "ranges within ranges narrow each other, or are refused" {
  var totals = Totals.new()
  totals.state([], 100)
  totals.state_range(["North"], 10, 20)
  expect totals.state_range(["North", "Ayr"], 25, 30) fails Refusal {
    category: ["North"],
    reason: :exceeded(5),
  }

  expect not totals.is_listed(["North", "Ayr"])
  expect totals.state_range(["South"], 95) fails Refusal { category: [], reason: :exceeded(5) }

  totals.state_range(["North", "Ayr"], 15, 30)
  expect totals.amount(["North", "Ayr"]) == :bounded(15, 20)
  expect totals.amount(["North"]) == :bounded(15, 20)

  totals.state_range(["South"], 80)
  expect totals.amount(["South"]) == :bounded(80, 85)
}

test "a closed range falls short of the most that can lie beneath it" {
  var totals = Totals.new()
  totals.state_range([], 50, 60)
  totals.state_range(["A"], 10, 30)
  totals.state_range(["B"], 10, 30)
  totals.state_range(["C"], 0, 5)
  totals.close([])
  expect totals.amount(["A"]) == :bounded(15, 30)

  totals.remove(["C"])
  expect totals.amount(["A"]) == :bounded(20, 30)
  expect totals.remove(["B"]) fails Refusal { category: [], reason: :short(20) }
  expect totals.state_range(["B"], 0, 19) fails Refusal { category: [], reason: :short(1) }
}

test "a refusal names the deepest impossible figure, which may not be the nearest or tightest" {
  var totals = Totals.new()
  totals.state([], 100)
  totals.state_range(["North"], 10, 200)
  ayr: List<Text> = ["North", "Ayr"]
  expect totals.state(ayr, 150) fails Refusal { category: [], reason: :exceeded(50) }
  expect totals.state(ayr, 210) fails Refusal { category: ["North"], reason: :exceeded(10) }

  totals.list(ayr)
  totals.close(["North"])
  totals.close([])
  expect totals.state_range(ayr, 0, 60) fails Refusal { category: [], reason: :short(40) }
  expect totals.state_range(ayr, 0, 7) fails Refusal { category: ["North"], reason: :short(3) }
}

test "any kind of figure replaces any other, and equal ends make an exact one" {
  var totals = Totals.new()
  totals.state(["A"], 3)
  totals.state_range(["A"], 500)
  expect totals.amount(["A"]) == :bounded(500, none)
  totals.state_range(["A"], 8, 8)
  expect totals.amount(["A"]) == :stated(8) and totals.figure(["A"]) == Range.exactly(8)
}

test "a range that makes no sense is refused before a closed parent is looked at" {
  var totals = Totals.new()
  totals.close([])
  expect totals.state_range(["A"], 5, 4) fails Refusal {
    category: ["A"],
    reason: :least_above_greatest,
  }

  expect totals.state_range(["A"], 5, -1) fails Refusal { category: ["A"], reason: :negative }
  expect totals.state_range(["A"], -1) fails Refusal { category: ["A"], reason: :negative }
  expect totals.state_range(["A"], 0, 4) fails Refusal { category: [], reason: :closed_to("A") }
}

test "a greatest amount that's more than an Int holds is no limit" {
  var totals = Totals.new()
  totals.state_range(["A"], 0, most)
  totals.state_range(["B"], 1, most)
  totals.close([])
  expect totals.amount([]) == :bounded(1, none)
  expect totals.amount(["A"]) == :bounded(0, most)

  totals.state([], 10)
  expect totals.amount(["A"]) == :bounded(0, 9) and totals.amount(["B"]) == :bounded(1, 10)

  totals.withdraw([])
  totals.state(["B"], 0)
  expect totals.amount([]) == :bounded(0, most)
}

test "least amounts can add up to the largest Int, and no further" {
  var totals = Totals.new()
  totals.state_range(["A"], most)
  expect totals.amount([]) == :bounded(most, none) and totals.unexplained([]) is none
  totals.state_range(["B"], 0, most)
  expect totals.state_range(["B"], most) fails Refusal { category: [], reason: :too_large }
  totals.state_range([], 0, most)
  expect totals.amount(["A"]) == :deduced(most) and totals.amount(["B"]) == :deduced(0)
  expect totals.state_range(["B"], most) fails Refusal { category: [], reason: :exceeded(most) }
}

test "a remainder has no greatest just when its amount has none" {
  var totals = Totals.new()
  totals.state_range(["A"], 0, most)
  totals.state(["B"], 1)
  expect totals.remainder([]) == Range { least: 0, greatest: none }
  totals.close([])
  expect totals.remainder([]) == Range { least: 0, greatest: none }
  totals.state_range(["A"], 0, most - 1)
  expect totals.remainder([]) == Range { least: 0, greatest: most - 1 }
  expect totals.remainder(["C"]) == Range.exactly(0)
}

test "a child with no figure explains what a suppressed sibling can't hold" {
  var totals = Totals.new()
  totals.state([], 10)
  totals.state_range(["Bath"], 1, 4)
  totals.list(["Cork"])
  totals.close([])
  expect totals.unexplained([]) == 3 and totals.remainder([]) == Range.exactly(3)
}

test "a remainder follows ranges of several widths through each kind of edit" {
  var totals = Totals.new()
  totals.state([], 100)
  totals.state_range(["A"], 10, 50)
  totals.state_range(["B"], 20, 40)
  totals.state_range(["C"], 25, 34)
  totals.close([])
  expect totals.unexplained([]) == 29

  totals.state_range(["A"], 30, 45)
  expect totals.unexplained([]) == 24
  totals.withdraw(["C"])
  expect totals.unexplained([]) == 35

  totals.state_range(["C", "X"], 20, 30)
  totals.close(["C"])
  expect totals.unexplained([]) == 25
  totals.rename(["C"], "D")
  expect totals.unexplained([]) == 25
}
