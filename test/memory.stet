// Checks that the memory of removed towns is free for the next ones.

import totals { Totals }
import unix

const regions = 30
const towns = 100_000

fn peak_bytes() -> Int {
  :ok(_, _, peak) = Process.resource_usage() else panic("the peak memory can't be read")
  peak
}

fn fill(edit totals: Totals, region: Text) {
  for town in 0..towns { totals.state([region, "town {town}"], 1) }
}

fn remove_regions() {
  var totals = Totals.new()
  for region in 0..regions {
    fill(edit totals, "region {region}")
    totals.remove(["region {region}"])
  }
}

fn remove_towns() {
  var totals = Totals.new()
  for region in 0..regions {
    fill(edit totals, "region {region}")
    for town in 0..towns { totals.remove(["region {region}", "town {town}"]) }
  }

  names = totals.children([])
  is_right = names.size == regions
    and names.all(name => totals.children([name]).is_empty())
    and totals.amount([]) == :bounded(0, none)
  if not is_right { panic("the emptied regions are wrong") }
}

fn main() -> u8 {
  remove_regions()
  limit = 2 * peak_bytes()
  remove_towns()
  if peak_bytes() > limit {
    Console.print("the peak was {peak_bytes()} bytes, and the limit is {limit}")
    return 1
  }

  0
}
