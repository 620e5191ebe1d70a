// Times each call on a small map and a large one, since its cost shouldn't grow with the map.

import totals { Range, Totals }

type Calls =
  | state
  | refuse
  | withdraw
  | list_and_remove
  | close_and_reopen
  | read
  | ranges
  | rename
  | watch_exact_towns
  | watch_ranged_towns

type Figures =
  | exact
  | ranged
  | several_widths
  | all_widths_differ
  // They did, but have been corrected since, and each town has been renamed.
  | all_widths_differed

const region: List<Text> = ["region"]
const first_town: List<Text> = ["region", "town 0"]
const second_town: List<Text> = ["region", "town 1"]

fn map_of(towns: Int, figures: Figures) -> Totals {
  var totals = Totals.new()
  totals.state([], 1_000_000)
  for town in 0..towns {
    width = match figures {
      :exact => 0
      :ranged => 3
      :several_widths => town % 5
      :all_widths_differ | :all_widths_differed => town
    }

    totals.state_range(["region", "town {town}"], 1, 1 + width)
  }

  if figures is :all_widths_differed {
    for town in 0..towns {
      totals.rename(["region", "town {town}"], "twon")
      totals.state_range(["region", "twon"], 1, 1 + town % 5)
      totals.rename(["region", "twon"], "town {town}")
    }
  }

  totals
}

// Makes the calls on the region, which holds all the towns. Returns whether they did as expected.
fn make(edit totals: Totals, calls: Calls) -> Bool {
  match calls {
    :state => state(edit totals)
    :refuse => refuse(edit totals)
    :withdraw => withdraw(edit totals)
    :list_and_remove => list_and_remove(edit totals)
    :close_and_reopen => close_and_reopen(edit totals)
    :read => totals.children([]) == region and totals.unexplained([]) is not none
    :ranges => state_ranges(edit totals)
    :rename => rename(edit totals)
    :watch_exact_towns => watch(edit totals, town_width: 0)
    :watch_ranged_towns => watch(edit totals, town_width: 8)
  }
}

fn state(edit totals: Totals) -> Bool {
  totals.state(region, 500_000)
  totals.state(first_town, 2)
  totals.amount(region) == :stated(500_000)
}

fn refuse(edit totals: Totals) -> Bool {
  totals.state(region, 0) catch _ { return true }
  false
}

fn withdraw(edit totals: Totals) -> Bool {
  totals.state(region, 500_000)
  totals.withdraw(region) == Range.exactly(500_000)
}

fn list_and_remove(edit totals: Totals) -> Bool {
  totals.list(region)
  totals.list(["region", "new town"])
  totals.remove(["region", "new town"])
  not totals.is_listed(["region", "new town"])
}

fn close_and_reopen(edit totals: Totals) -> Bool {
  totals.close(region)
  totals.reopen(region)
  not totals.is_closed(region)
}

fn state_ranges(edit totals: Totals) -> Bool {
  totals.close(region)
  totals.state_range(region, 50)
  totals.state_rounded(first_town, 10, 10)
  is_right = totals.amount(first_town) == :bounded(5, 14) and totals.figure(region)?.least == 50
  put_back(edit totals)
  is_right and totals.remainder(region).least == 0
}

// The region has all the towns beneath it, and a town has them beside it.
fn rename(edit totals: Totals) -> Bool {
  totals.list(["regoin"])
  replaces_region = totals.rename(region, "regoin")
  replaces_town = totals.rename(["regoin", "town 0"], "twon 0")
  totals.list(["regoin", "town 0"])
  replaces_region
    and not replaces_town
    and totals.rename(["regoin", "twon 0"], "town 0")
    and not totals.rename(["regoin"], "region")
}

// Gives two towns this width, and reads the closed region's remainder as their figures are lost.
fn watch(edit totals: Totals, town_width: Int) -> Bool {
  totals.close(region)
  totals.state_range(first_town, 1, 1 + town_width)
  totals.state_range(second_town, 1, 1 + town_width)
  least = totals.amount(region).least()
  most = totals.amount(region).greatest() else return false

  // If the towns aren't all exact, a total holds every one within 1 of its greatest.
  var is_right = if least == most {
    totals.unexplained(region) == 0
  } else {
    totals.state(region, most - 1)
    totals.unexplained(region) is some(rest) and 0 < rest < most
  }

  // One town with no limit takes all that the others can't. With two, neither has to take any.
  totals.withdraw(first_town)
  is_right = is_right and leaves(edit totals, _ => most - least - town_width)
  totals.withdraw(second_town)
  is_right = is_right and leaves(edit totals, total => total - (least - 2))
  put_back(edit totals)
  is_right
}

// Whether the region has the least remainder that's expected for its least total, under an exact
// figure and under a range.
fn leaves(edit totals: Totals, expected: fn(Int) -> Int) -> Bool {
  totals.state(region, 500_000)
  if totals.unexplained(region) != expected(500_000) { return false }
  totals.state_rounded(region, 500_000, 1000)
  totals.remainder(region).least == expected(499_500)
}

// Leaves the region open and with no figure, and its first two towns exact.
fn put_back(edit totals: Totals) {
  totals.withdraw(region)
  totals.reopen(region)
  totals.state(first_town, 1)
  totals.state(second_town, 1)
}

// Returns the best of several rounds, since a busy machine can hold up any one of them.
fn time_of(edit totals: Totals, calls: Calls) -> Duration {
  var best = 24h
  for _ in 0..10 {
    start = Clock.monotonic()
    for _ in 0..100 {
      if not make(edit totals, calls) { panic("a call gave the wrong answer") }
    }

    best = min(best, Clock.monotonic() - start)
  }

  best
}

// Whether one more town can be listed and removed within a time, once that's been done a few times.
fn can_churn(edit totals: Totals, limit: Duration) -> Bool {
  for _ in 0..10 {
    start = Clock.monotonic()
    totals.list(["region", "new town"])
    totals.remove(["region", "new town"])
    if Clock.monotonic() - start <= limit { return true }
  }

  false
}

// Tries every size on the way up and down, since a region that gave its memory back too eagerly
// would be rebuilt by each call at just a few of them.
fn can_churn_at_every_size(towns: Int, limit: Duration) -> Bool {
  var totals = Totals.new()
  for town in 0..towns {
    totals.list(["region", "town {town}"])
    if not can_churn(edit totals, limit) { return false }
  }

  for town in 0..towns {
    totals.remove(["region", "town {town}"])
    if not can_churn(edit totals, limit) { return false }
  }

  true
}

// The large map is a thousand times the size, so a cost that grew with it would be far over.
fn main() -> u8 {
  for figures in Figures.all {
    var small = map_of(100, figures), large = map_of(100_000, figures)
    for calls in Calls.all {
      // This is the one cost that may grow.
      if calls is :watch_exact_towns | :watch_ranged_towns and figures is :all_widths_differ {
        continue
      }

      limit = time_of(edit small, calls) * 10 + 200us
      time = time_of(edit large, calls)
      if time > limit {
        Console.print("{calls} took {time} on the large {figures} map, and the limit is {limit}")
        return 1
      }
    }
  }

  // The limit for one is the time of a hundred in a small region.
  var small = map_of(100, :exact)
  if not can_churn_at_every_size(100_000, limit: time_of(edit small, :list_and_remove)) {
    Console.print("listing and removing a town is slow at some size")
    return 1
  }

  0
}
