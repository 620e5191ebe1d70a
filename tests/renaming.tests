// Examples of renaming a category.

import totals { Range, Refusal, Totals }

test "a mistyped region keeps its figure, its closed mark and its towns" {
  var totals = Totals.new()
  totals.state([], 1000)
  totals.state_rounded(["Nrth"], 400, 10)
  totals.state(["Nrth", "Ayr"], 150)
  totals.state_range(["Nrth", "Troon"], 100, 300)
  totals.close(["Nrth"])

  expect totals.rename(["Nrth"], "North") == false
  expect totals.is_closed(["North"]) and totals.amount(["North"]) == :bounded(395, 404)
  expect totals.amount(["North", "Troon"]) == :bounded(245, 254)
  expect totals.figure(["North", "Troon"]) == Range { least: 100, greatest: 300 }
  expect not totals.is_listed(["Nrth"]) and not totals.is_listed(["Nrth", "Ayr"])
  expect totals.amount(["Nrth"]) == :bounded(0, 605)
}

test "a closed parent stays closed, and is then closed to the old name" {
  var totals = Totals.new()
  totals.state([], 100)
  totals.state(["Bath"], 60)
  totals.list(["Yar"])
  totals.close([])

  expect totals.rename(["Yar"], "Ayr") == false
  expect totals.is_closed([]) and totals.children([]) == ["Ayr", "Bath"]
  expect totals.amount(["Ayr"]) == :deduced(40) and totals.figure(["Ayr"]) is none
  expect totals.state(["Yar"], 0) fails Refusal { category: [], reason: :closed_to("Yar") }
}

test "a town that was counted twice is replaced, with all that's beneath it" {
  var totals = Totals.new()
  totals.state([], 1000)
  totals.state(["Bath"], 150)
  totals.state(["Bath", "Weston"], 30)
  totals.state(["Bth"], 160)
  expect totals.unexplained([]) == 690

  expect totals.rename(["Bth"], "Bath") == true
  expect totals.amount(["Bath"]) == :stated(160) and totals.children(["Bath"]).is_empty()
  expect totals.unexplained([]) == 840
  expect not totals.is_listed(["Bath", "Weston"])
  expect totals.amount(["Bath", "Weston"]) == :bounded(0, 160)
}

test "a deduction follows a replacement, and then a new name" {
  var totals = Totals.new()
  totals.state([], 100)
  totals.state(["South"], 80)
  totals.state(["South", "Bath"], 20)
  totals.state(["South", "Bth"], 25)
  totals.list(["South", "Wells"])
  totals.close(["South"])
  expect totals.amount(["South", "Wells"]) == :deduced(35)

  expect totals.rename(["South", "Bth"], "Bath") == true
  expect totals.amount(["South", "Wells"]) == :deduced(55)

  expect totals.rename(["South", "Wells"], "") == false
  expect totals.children(["South"]) == ["", "Bath"]
  expect totals.amount(["South", ""]) == :deduced(55)
}

test "nothing is merged" {
  var totals = Totals.new()
  totals.state(["Bath"], 150)
  totals.list(["bath"])

  expect totals.rename(["bath"], "Bath") == true
  expect totals.figure(["Bath"]) is none
  expect totals.amount(["Bath"]) == :bounded(0, none) and totals.amount([]) == :bounded(0, none)
}

test "the same name changes nothing, and an unlisted path or the whole map is refused" {
  var totals = Totals.new()
  totals.state(["North", "Ayr"], 5)
  before = totals

  expect totals.rename(["North"], "North") == false
  expect totals.amount(["North", "Ayr"]) == :stated(5)

  expect totals.rename(["South", "Bath"], "Wells") fails Refusal {
    category: ["South", "Bath"],
    reason: :not_listed,
  }

  expect not totals.is_listed(["South"])
  for name in ["South", "North"] {
    expect totals.rename(["South"], name) fails Refusal { category: ["South"], reason: :not_listed }
  }

  expect totals.rename([], "World") fails Refusal { category: [], reason: :no_name }
  expect totals.amount(["North", "Ayr"]) == :stated(5) and totals == before
}

test "a category that its closed parent needs isn't replaced until that's reopened" {
  var totals = Totals.new()
  totals.state([], 100)
  totals.state(["Bath"], 60)
  totals.state(["Bth"], 40)
  totals.close([])
  before = totals

  expect totals.rename(["Bth"], "Bath") fails Refusal { category: [], reason: :short(60) }
  expect totals == before

  totals.reopen([])
  expect totals.rename(["Bth"], "Bath") == true
  expect totals.amount(["Bath"]) == :stated(40) and totals.unexplained([]) == 60
}

test "the total that needs a replaced category may be above its parent" {
  var totals = Totals.new()
  totals.state_range([], 90, 110)
  totals.list(["South", "Bath"])
  totals.state_range(["South", "Bth"], 30, 40)
  totals.close(["South"])
  totals.close([])
  before = totals

  expect totals.rename(["South", "Bth"], "Bath") fails Refusal { category: [], reason: :short(50) }
  expect totals == before

  // The other way round, the category that's left can make up the total.
  expect totals.rename(["South", "Bath"], "Bth") == true
  expect totals.amount(["South", "Bth"]) == :bounded(90, 110)
}
