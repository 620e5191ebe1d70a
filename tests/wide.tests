// Categories that have too many children for the model to search.

import random
import totals { Range, Refusal, Totals }

// Each town is 10 to the nearest 10.
fn ten_rounded_towns() -> Totals {
  var totals = Totals.new()
  for town in 1..=10 { totals.state_rounded(["T{town}"], 10, 10) }
  totals
}

test "a copy goes its own way" {
  var original = ten_rounded_towns()
  original.state([], 138)
  original.close([])
  expect original.amount(["T2"]) == :bounded(12, 14) and original.unexplained([]) == 18

  var other = copy original
  other.state(["T1"], 12)
  expect other.amount(["T2"]) == :deduced(14) and other.unexplained([]) == 0
  expect original.amount(["T2"]) == :bounded(12, 14) and original.unexplained([]) == 18
}

test "a remainder follows one child with no limit, then two, then one" {
  var totals = ten_rounded_towns()
  totals.state_range(["Isles"], 3)
  totals.state([], 200)
  totals.close([])
  expect totals.amount(["Isles"]) == :bounded(60, 150) and totals.unexplained([]) == 90

  totals.reopen([])
  totals.list(["Cape"])
  totals.close([])
  expect totals.amount(["Isles"]) == :bounded(3, 150) and totals.unexplained([]) == 147

  expect totals.rename(["Cape"], "Isles") == true
  expect totals.figure(["Isles"]) is none
  expect totals.amount(["Isles"]) == :bounded(60, 150) and totals.unexplained([]) == 90
}

test "a table of many widths shrinks" {
  var totals = Totals.new()
  for town in 1..=40 { totals.state_range(["T{town}"], 0, town) }
  totals.close([])
  expect totals.amount([]) == :bounded(0, 820)

  for town in 1..=37 { totals.remove(["T{town}"]) }
  expect totals.amount([]) == :bounded(0, 117)

  totals.state([], 110)
  expect totals.amount(["T38"]) == :bounded(31, 38) and totals.unexplained([]) == 14
}

test "an emptied region keeps its figure and its closed mark" {
  var totals = Totals.new()
  totals.state_range(["North"], 0, 50)
  for town in 1..=12 { totals.state(["North", "T{town}"], 1) }
  totals.close(["North"])
  expect totals.amount(["North"]) == :deduced(12)

  for town in 1..=12 { totals.remove(["North", "T{town}"]) }
  expect totals.amount(["North"]) == :deduced(0) and totals.children(["North"]).is_empty()
  expect totals.is_closed(["North"])
    and totals.figure(["North"]) == Range { least: 0, greatest: 50 }
  expect totals.state(["North", "Ayr"], 0) fails Refusal {
    category: ["North"],
    reason: :closed_to("Ayr"),
  }
}

// Makes one edit among the children of an open map. Each range has one of so many widths.
fn edit_at_random(edit totals: Totals, edit rng: random.Rng, towns: Int, widths: Int) {
  town = "town {rng.below(towns)}"
  least = rng.below(50)
  match rng.below(12) {
    0 => totals.remove([town])
    1 | 2 => if totals.is_listed([town]) { totals.rename([town], "town {rng.below(towns)}") }
    3 => {
      // This town gets its width from what's beneath it.
      totals.withdraw([town])
      totals.state_range([town, "ward"], least, least + rng.below(widths))
      totals.close([town])
    }
    else => {
      totals.remove([town, "ward"])
      totals.reopen([town])
      totals.state_range([town], least, least + rng.below(widths))
    }
  }
}

// Closes a copy under a total that it could have, and adds up its children's least amounts.
fn check_remainder(take totals: Totals, edit rng: random.Rng) {
  if rng.below(4) == 0 { totals.state_range(["unlimited"], rng.below(50)) }
  totals.close([])
  whole = totals.amount([])

  // A total only holds a child above its own least if it's near the most that they can reach.
  top = whole.greatest() else whole.least() + rng.below(100_000)
  least = max(top - rng.below(1 << rng.below(11)), whole.least())
  totals.state_range([], least, top)

  explained = totals.children([]).sum(town => totals.amount([town]).least())
  expect totals.remainder([]) == Range { least: least - explained, greatest: top - explained }
}

// The table grows and shrinks, and goes from few widths to many and back.
fn check_remainders(seed: Int) {
  var rng = random.new(seed), totals = Totals.new()
  for _ in 0..6 {
    towns = 1 + rng.below(200)
    widths = 1 << rng.below(10)
    for _ in 0..150 {
      edit_at_random(edit totals, edit rng, towns, widths)
      check_remainder(totals, edit rng)
    }

    kept = rng.below(towns)
    for town in totals.children([]) {
      if rng.below(towns) < kept { continue }
      totals.remove([town])
      check_remainder(totals, edit rng)
    }
  }
}

test "a wide table's remainder is what its children's least amounts leave" {
  check_remainders(seed: each(0..20))
}

test "so is that of a wide table from any seed" (seed: Int) { check_remainders(seed) }
