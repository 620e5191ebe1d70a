fn totals_of(figures: [(List<Text>, Int)]) -> Totals {
  var totals = Totals.new()
  for (path, amount) in figures { totals.state(path, amount) }
  totals
}

test "with no total above it, a category has no greatest amount" {
  totals = totals_of([(["north", "ayr"], 5), (["north", "oban"], 7)])
  expect totals.amount(["north", "ayr"]) == :stated(5)
  expect totals.amount(["north"]) == :bounded(12, none)
  expect totals.amount([]) == :bounded(12, none)
  expect totals.amount(["south"]) == :bounded(0, none)
}

test "the nearest total bounds every path beneath it" {
  totals = totals_of([([], 100), (["north"], 30), (["south", "bath"], 20)])
  expect totals.amount(["south"]) == :bounded(20, 70)
  expect totals.amount(["north", "ayr"]) == :bounded(0, 30)
  expect totals.amount(["east", "ely", "market"]) == :bounded(0, 50)
}

test "a total that's used up forces the rest" {
  totals = totals_of([([], 100), (["north"], 30), (["south", "bath"], 70)])
  expect totals.amount(["south"]) == :deduced(70)
  expect totals.amount(["east"]) == :deduced(0)
}

test "a correction replaces the figure, and updates the answers" {
  var totals = totals_of([([], 100), (["north"], 100)])
  totals.state(["north"], 90)
  expect totals.amount(["south"]) == :bounded(0, 10)
  totals.state([], 90)
  expect totals.amount(["south"]) == :deduced(0)
}

test "a refusal names the total that would be exceeded, and changes nothing" {
  var totals = totals_of([([], 100), (["north"], 30), (["north", "ayr"], 20)])
  before = totals
  expect totals.state(["north", "isles", "skye"], 11) fails Refusal {
    category: ["north"],
    reason: :exceeded(1),
  }

  expect totals.state(["north"], 15) fails Refusal { category: ["north"], reason: :exceeded(5) }
  expect totals.state(["south"], 72) fails Refusal { category: [], reason: :exceeded(2) }
  expect totals.state(["south"], -1) fails Refusal { category: ["south"], reason: :negative }
  expect totals == before
}

test "figures can add up to the largest Int, and no further" {
  most = Int.max_value()
  var totals = totals_of([(["a", "b"], most - 1), (["c"], 1)])
  expect totals.amount([]) == :bounded(most, none)
  expect totals.state(["d"], 1) fails Refusal { category: [], reason: :too_large }
  totals.state([], most)
  expect totals.state(["d"], most) fails Refusal { category: [], reason: :exceeded(most) }
}

test "names are taken exactly as they're given" {
  totals = totals_of([(["a/b"], 1), (["a", "b"], 2), (["A"], 4), ([""], 8)])
  expect totals.amount([]) == :bounded(15, none)
}

// A closed total of 100, of which the north has 30 and the south hasn't reported.
fn two_regions() -> Totals {
  var totals = totals_of([([], 100), (["north"], 30)])
  totals.list(["south"])
  totals.close([])
  totals
}

test "the last unknown child of a closed total is deduced, and bounds what's beneath it" {
  var totals = two_regions()
  expect totals.amount(["south"]) == :deduced(70)
  totals.state(["south", "bath"], 20)
  expect totals.amount(["south", "wells"]) == :bounded(0, 50)
  totals.list(["south", "wells"])
  totals.close(["south"])
  expect totals.amount(["south", "wells"]) == :deduced(50)
  totals.state(["north"], 35)
  expect totals.amount(["south", "wells"]) == :deduced(45)
}

test "two unknown children of a closed total are only bounded" {
  var totals = totals_of([([], 100), (["north", "ayr"], 30)])
  totals.list(["south"])
  totals.close([])
  expect totals.amount(["north"]) == :bounded(30, 100)
  expect totals.amount(["south"]) == :bounded(0, 70)
}

test "a closed category is the sum of its children, which can force its sibling" {
  var totals = totals_of([(["north", "ayr"], 5), (["north", "oban"], 7)])
  totals.close(["north"])
  expect totals.amount(["north"]) == :deduced(12)
  totals.list(["south"])
  totals.close([])
  expect totals.amount(["south"]) == :bounded(0, none)
  totals.state([], 20)
  expect totals.amount(["south"]) == :deduced(8)
}

test "a closed category has nothing in a child that it doesn't list, and takes no new one" {
  var totals = two_regions()
  expect totals.amount(["east", "ely"]) == :deduced(0)
  expect totals.state(["east", "ely"], 0) fails Refusal { category: [], reason: :closed_to("east") }
  expect totals.list(["east"]) fails Refusal { category: [], reason: :closed_to("east") }
  expect totals.close(["east"]) fails Refusal { category: [], reason: :closed_to("east") }
  expect totals == two_regions()
}

test "a refusal names the total that couldn't be reached" {
  var totals = two_regions()
  totals.state(["south", "bath"], 20)
  before = totals
  expect totals.state(["south"], 69) fails Refusal { category: [], reason: :short(1) }
  expect totals.close(["south"]) fails Refusal { category: [], reason: :short(50) }
  expect totals.close(["north"]) fails Refusal { category: ["north"], reason: :short(30) }
  expect totals == before
}

test "a closed category with no children holds nothing" {
  var totals = Totals.new()
  totals.close(["north"])
  expect totals.amount(["north"]) == :deduced(0)
  expect totals.state(["north"], 1) fails Refusal { category: ["north"], reason: :short(1) }
}

test "withdrawing a figure withdraws the chain of deductions that rested on it" {
  var totals = two_regions()
  totals.list(["south", "bath"])
  totals.close(["south"])
  expect totals.amount(["south", "bath"]) == :deduced(70)

  expect totals.withdraw(["north"]) == Range.exactly(30)
  expect totals.amount(["north"]) == :bounded(0, 100)
  expect totals.amount(["south", "bath"]) == :bounded(0, 100)

  expect totals.withdraw([]) == Range.exactly(100)
  expect totals.amount(["south", "bath"]) == :bounded(0, none)
}

test "a withdrawn figure that the others force comes back as deduced" {
  var totals = two_regions()
  totals.state(["south"], 70)
  expect totals.amount(["south"]) == :stated(70)
  totals.withdraw([])
  expect totals.amount([]) == :deduced(100)
}

test "withdrawing, reopening or removing what isn't there does nothing" {
  var totals = two_regions()
  expect totals.withdraw(["south"]) is none and totals.withdraw(["east"]) is none
  totals.reopen(["north", "ayr"])
  totals.remove(["east", "ely"])
  totals.remove(["north", "isles", "skye"])
  expect totals == two_regions()
}

test "reopening withdraws what closing forced" {
  var totals = two_regions()
  expect totals.is_closed([])
  totals.reopen([])
  expect not totals.is_closed([])
  expect totals.amount(["south"]) == :bounded(0, 70)
  totals.state(["east"], 5)
  expect totals.amount(["south"]) == :bounded(0, 65)
}

test "removing a category takes its figures, unless a closed total needs it" {
  var totals = two_regions()
  totals.state(["north", "ayr"], 5)
  expect totals.remove(["south"]) fails Refusal { category: [], reason: :short(70) }
  totals.remove(["north"])
  expect not totals.is_listed(["north", "ayr"]) and totals.is_listed(["south"])
  expect totals.amount(["south"]) == :deduced(100)
  totals.remove([])
  expect totals == Totals.new()
}

test "figures that hold each other in place are corrected by withdrawing one first" {
  var totals = two_regions()
  totals.state(["south"], 70)
  expect totals.state(["north"], 35) fails Refusal { category: [], reason: :exceeded(5) }
  totals.withdraw(["south"])
  totals.state(["north"], 35)
  totals.state(["south"], 65)
  expect totals.amount(["north"]) == :stated(35) and totals.amount(["south"]) == :stated(65)
}

test "a remainder shrinks as figures arrive, at any depth beneath it" {
  var totals = totals_of([([], 100)])
  expect totals.unexplained([]) == 100
  totals.state(["south", "bath"], 20)
  expect totals.unexplained([]) == 80 and totals.unexplained(["south"]) is none
  totals.state(["south"], 45)
  expect totals.unexplained([]) == 55 and totals.unexplained(["south"]) == 25
  totals.withdraw([])
  expect totals.unexplained([]) is none
}

test "a deduced amount explains its parent's total, and has a remainder of its own" {
  var totals = two_regions()
  totals.state(["south", "bath"], 20)
  expect totals.unexplained([]) == 0 and totals.unexplained(["south"]) == 50
  totals.withdraw(["north"])
  expect totals.unexplained([]) == 80 and totals.unexplained(["south"]) is none
}

test "children are sorted, and include those with no figure" {
  var totals = totals_of([(["south", "bath"], 1), (["north"], 2)])
  totals.list(["east"])
  expect totals.children([]) == ["east", "north", "south"]
  expect totals.children(["north"]).is_empty() and totals.children(["west"]).is_empty()
}

test "children are sorted by their bytes" {
  var totals = Totals.new()
  for name in ["ayr", "\u{c9}ire", "9", "Zürich", "10", "Ayr"] { totals.list([name]) }
  expect totals.children([]) == ["10", "9", "Ayr", "Zürich", "ayr", "\u{c9}ire"]
}

test "a figure can be read back, and a deduced amount isn't one" {
  totals = two_regions()
  expect totals.figure(["north"]) == Range { least: 30, greatest: 30 }
  expect totals.figure(["south"]) is none and totals.figure(["east"]) is none
}
