// Times each call on a small map and a large one, since its cost shouldn't grow with the map.

import totals { Range, Totals }

type Calls = state | refuse | withdraw | list_and_remove | close_and_reopen | read

const region: List<Text> = ["region"]

fn map_of(towns: Int) -> Totals {
  var totals = Totals.new()
  totals.state([], 1_000_000)
  for town in 0..towns { totals.state(["region", "town {town}"], 1) }
  totals
}

// Makes the calls on the region, which holds all the towns. Returns whether they did as expected.
fn make(edit totals: Totals, calls: Calls) -> Bool {
  match calls {
    :state => {
      totals.state(region, 500_000)
      totals.state(["region", "town 0"], 2)
      totals.amount(region) == :stated(500_000)
    }
    :refuse => {
      totals.state(region, 0) catch _ { return true }
      false
    }
    :withdraw => {
      totals.state(region, 500_000)
      totals.withdraw(region) == Range.exactly(500_000)
    }
    :list_and_remove => {
      totals.list(region)
      totals.list(["region", "new town"])
      totals.remove(["region", "new town"])
      not totals.is_listed(["region", "new town"])
    }
    :close_and_reopen => {
      totals.close(region)
      totals.reopen(region)
      not totals.is_closed(region)
    }
    :read => totals.children([]) == region and totals.unexplained([]) is not none
  }
}

// Returns the best of several rounds, since a busy machine can hold up any one of them.
fn time_of(edit totals: Totals, calls: Calls) -> Duration {
  var best = 24h
  for _ in 0..10 {
    start = Clock.monotonic()
    for _ in 0..100 {
      if not make(edit totals, calls) { panic("a call gave the wrong answer") }
    }

    best = min(best, Clock.monotonic() - start)
  }

  best
}

// The large map is a thousand times the size, so a cost that grew with it would be far over.
fn main() -> u8 {
  var small = map_of(towns: 100), large = map_of(towns: 100_000)
  for calls in Calls.all {
    limit = time_of(edit small, calls) * 10 + 200us
    time = time_of(edit large, calls)
    if time > limit {
      Console.print("{calls} took {time} on the large map, and the limit is {limit}")
      return 1
    }
  }

  0
}
