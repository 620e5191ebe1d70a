// Checks the remainders of a category that has too many children for the model to search.

import random
import totals { Range, Totals }

// Makes one edit among the children of an open map. Each range has one of so many widths.
fn edit_at_random(edit totals: Totals, edit rng: random.Rng, towns: Int, widths: Int) {
  town = "town {rng.below(towns)}"
  least = rng.below(50)
  match rng.below(12) {
    0 => totals.remove([town])
    1 | 2 => if totals.is_listed([town]) { totals.rename([town], "town {rng.below(towns)}") }
    3 => {
      // This town gets its width from what's beneath it.
      totals.withdraw([town])
      totals.state_range([town, "ward"], least, least + rng.below(widths))
      totals.close([town])
    }
    else => {
      totals.remove([town, "ward"])
      totals.reopen([town])
      totals.state_range([town], least, least + rng.below(widths))
    }
  }
}

// Closes a copy under a total that it could have, and adds up its children's least amounts.
fn check_remainder(take totals: Totals, edit rng: random.Rng) {
  if rng.below(4) == 0 { totals.state_range(["unlimited"], rng.below(50)) }
  totals.close([])
  whole = totals.amount([])

  // A total only holds a child above its own least if it's near the most that they can reach.
  top = whole.greatest() else whole.least() + rng.below(100_000)
  least = max(top - rng.below(1 << rng.below(11)), whole.least())
  totals.state_range([], least, top)

  explained = totals.children([]).sum(town => totals.amount([town]).least())
  expect totals.remainder([]) == Range { least: least - explained, greatest: top - explained }
}

// The table grows and shrinks, and goes from few widths to many and back.
fn check_remainders(seed: Int) {
  var rng = random.new(seed), totals = Totals.new()
  for _ in 0..6 {
    towns = 1 + rng.below(200)
    widths = 1 << rng.below(10)
    for _ in 0..150 {
      edit_at_random(edit totals, edit rng, towns, widths)
      check_remainder(totals, edit rng)
    }

    kept = rng.below(towns)
    for town in totals.children([]) {
      if rng.below(towns) < kept { continue }
      totals.remove([town])
      check_remainder(totals, edit rng)
    }
  }
}

test "a wide table's remainder is what its children's least amounts leave" {
  check_remainders(seed: each(0..20))
}

test "so is that of a wide table from any seed" (seed: Int) { check_remainders(seed) }
