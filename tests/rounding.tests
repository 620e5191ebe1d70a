// Figures that were rounded.

import random
import totals { Range, Refusal, Totals }

const most = Int.max_value()

fn read_back(value: Int, unit: Int) -> Range {
  var totals = Totals.new()
  totals.state_rounded(["A"], value, unit)
  totals.figure(["A"]) else panic("a figure was stated")
}

// Rounds as a publisher would, with halves going up.
fn round(amount: Int, unit: Int) -> i128 { (2 * i128(amount) + unit) / (2 * i128(unit)) * unit }

test "a rounded table can be closed, though its figures don't add up" {
  var totals = Totals.new()
  totals.state_rounded([], 1000, 10)
  for region in ["North", "South", "West"] { totals.state_rounded([region], 330, 10) }
  totals.close([])
  expect totals.amount([]) == :bounded(995, 1002)
  expect totals.amount(["North"]) == :bounded(327, 334)
  expect totals.figure(["North"]) == Range { least: 325, greatest: 334 }
  expect totals.remainder([]) == Range { least: 14, greatest: 21 }
  expect totals.unexplained([]) is none

  totals.state([], 1000)
  expect totals.amount(["North"]) == :bounded(332, 334) and totals.unexplained([]) == 4

  totals.state([], 1002)
  expect totals.amount(["North"]) == :deduced(334)
  expect totals.state([], 1003) fails Refusal { category: [], reason: :short(1) }
}

test "a rounded total bounds the remainders beneath it, listed or not" {
  var totals = Totals.new()
  totals.state_rounded([], 1000, 100)
  totals.state(["North"], 400)
  totals.state(["South", "Bath"], 150)
  totals.close([])
  expect totals.amount(["South"]) == :bounded(550, 649)
  expect totals.remainder(["South"]) == Range { least: 400, greatest: 499 }
  expect totals.unexplained(["South"]) is none
  expect totals.remainder([]) == Range { least: 0, greatest: 99 }
  expect totals.amount(["South", "Wells"]) == :bounded(0, 499)
  expect totals.remainder(["South", "Wells"]) == Range { least: 0, greatest: 499 }
}

test "a rounded figure reads back as a range, which is cut off where amounts end" {
  var totals = Totals.new()
  totals.state_rounded(["A"], 15, 5)
  expect totals.figure(["A"]) == Range { least: 13, greatest: 17 }
  totals.state_rounded(["A"], 0, 10)
  expect totals.figure(["A"]) == Range { least: 0, greatest: 4 }
  totals.state_rounded(["A"], 9223372036854775800, 100)
  expect totals.figure(["A"]) == Range { least: 9223372036854775750, greatest: most }
  totals.state_rounded(["A"], 7, 1)
  expect totals.amount(["A"]) == :stated(7)
  totals.state_range(["A"], 8, 8)
  expect totals.amount(["A"]) == :stated(8)
  totals.state_rounded(["A"], 0, 2)
  expect totals.amount(["A"]) == :stated(0)
}

test "a rounded figure ends just where amounts stop rounding to it" {
  unit = each(1, 2, 3, 4, 5, 10, 1000, most / 7, most - 1, most)
  value = each(0, 1, most / unit) * unit
  figure = read_back(value, unit)
  greatest = figure.greatest else panic("a rounded figure has both ends")
  expect round(figure.least, unit) == value and round(greatest, unit) == value
  expect figure.least == 0 or round(figure.least - 1, unit) < value
  expect greatest == most or round(greatest + 1, unit) > value
}

test "a rounded figure that makes no sense is refused before a closed parent is looked at" {
  var totals = Totals.new()
  totals.close([])
  expect totals.state_rounded(["A"], 335, 10) fails Refusal {
    category: ["A"],
    reason: :not_a_multiple,
  }

  expect totals.state_rounded(["A"], 10, 0) fails Refusal {
    category: ["A"],
    reason: :unit_below_one,
  }

  expect totals.state_rounded(["A"], 10, -5) fails Refusal {
    category: ["A"],
    reason: :unit_below_one,
  }

  expect totals.state_rounded(["A"], -10, 10) fails Refusal { category: ["A"], reason: :negative }
  expect totals.state_rounded(["A"], -1, 0) fails Refusal { category: ["A"], reason: :negative }
}

test "a true table of twelve regions is accepted in any order, and its bounds hold the truth" {
  var rng = random.new(0)
  for _ in 0..1000 {
    var rows = List.filled_by(12, i => (List<Text>() + ["region {i}"], rng.below(500)))
    var totals = Totals.new()
    for (path, _) in rows { totals.list(path) }
    totals.close([])

    rows.push(([], rows.sum(row => row.1)))
    rng.shuffle(edit rows)
    for (path, truth) in rows { totals.state_rounded(path, Int(round(truth, 10)), 10) }
    for (path, truth) in rows {
      answer = totals.amount(path)
      expect answer.greatest() is some(greatest) and answer.least() <= truth <= greatest
    }
  }
}
