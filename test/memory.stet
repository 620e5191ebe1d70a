// Checks that the memory of removed towns is free for the next ones, however they were removed.

import totals { Totals }
import unix

const regions = 30
const towns = 100_000

// How a region's towns are taken out, one at a time. A peak never falls, so the last way is the
// one that may take the most.
table Way       | children_left: Int {
  forward       | 0
  backward      | 0
  all_but_one   | 1
  by_renaming   | 1
  from_ranges   | 0
  from_counties | towns / 200
  all_but_a_few | towns / 200
}

fn peak_bytes() -> Int {
  :ok(_, _, peak) = Process.resource_usage() else panic("the peak memory can't be read")
  peak
}

fn path_of(region: Text, town: Int, way: Way) -> List<Text> {
  if way is :from_counties { return [region, "county {town / 200}", "town {town}"] }
  [region, "town {town}"]
}

fn fill(edit totals: Totals, region: Text, way: Way) {
  for town in 0..towns {
    width = if way is :from_ranges { town } else { 0 }
    totals.state_range(path_of(region, town, way), 1, 1 + width)
  }
}

fn take_out(edit totals: Totals, region: Text, way: Way) {
  for town in 0..towns {
    path = path_of(region, town, way)
    match way {
      :forward | :from_ranges | :from_counties => totals.remove(path)
      :backward => totals.remove(path_of(region, towns - 1 - town, way))
      :all_but_one => if town > 0 { totals.remove(path) }
      :all_but_a_few => if town % 200 > 0 { totals.remove(path) }
      :by_renaming => totals.rename(path, "town 0")
    }
  }
}

fn remove_regions() {
  var totals = Totals.new()
  for region in 0..regions {
    fill(edit totals, "region {region}", :forward)
    totals.remove(["region {region}"])
  }
}

fn remove_towns(way: Way) {
  var totals = Totals.new()
  for region in 0..regions {
    fill(edit totals, "region {region}", way)
    take_out(edit totals, "region {region}", way)
  }

  names = totals.children([])
  towns_left = if way is :from_counties { 0 } else { regions * way.children_left }
  is_right = names.size == regions
    and names.all(name => totals.children([name]).size == way.children_left)
    and totals.amount([]) == :bounded(towns_left, none)
  if not is_right { panic("the regions that are left are wrong") }
}

fn main() -> u8 {
  remove_regions()
  one_region = peak_bytes()
  for way in Way.all {
    // The towns that stay need memory too, and each may have room for four.
    staying = if way is :all_but_a_few { regions * way.children_left } else { 0 }
    limit = 2 * one_region + 4 * staying * one_region / towns
    remove_towns(way)
    if peak_bytes() > limit {
      Console.print("{way} had a peak of {peak_bytes()} bytes, and the limit is {limit}")
      return 1
    }
  }

  0
}
