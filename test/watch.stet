// Watches the remainder of a large closed table as its exact figures come in.

import totals { Range, Totals }

const towns = 200_000

// Returns the remainder after each town is stated, of which the last few began as rounded.
fn watch(rounded: Int) -> List<Int> {
  start = Clock.monotonic()
  var totals = Totals.new(), readings = List<Int>()
  for town in 0..towns {
    totals.state_rounded(["town {town}"], 10, if town < towns - rounded { 1 } else { 10 })
  }

  totals.state([], 10 * towns)
  totals.close([])
  if rounded == towns and totals.unexplained([]) != 1_000_000 { panic("wrong first remainder") }

  for town in 0..towns {
    totals.state(["town {town}"], 10)
    reading = totals.unexplained([]) else panic("a stated total has a single remainder")
    if totals.remainder([]) != Range.exactly(reading) { panic("the two remainders differ") }
    readings.push(reading)
    if Clock.monotonic() - start > 5s { panic("only {town} towns were watched in 5 seconds") }
  }

  readings
}

fn main() {
  all = watch(rounded: towns)
  if all[0] != 999_995 or all.last_items(4) != [15, 8, 0, 0] {
    panic("wrong readings with every town rounded")
  }

  if watch(rounded: 2) != List.filled(towns - 2, 8) + [0, 0] {
    panic("wrong readings with two towns rounded")
  }
}
