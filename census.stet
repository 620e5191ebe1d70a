// A count of how many children have each width, so that a remainder needn't visit each child.
//
// A remainder only depends on those counts, and a table has few widths as a rule. Where it has very
// many, counting them all would slow every edit and save little. So a census counts the children
// from the first on, until it has its quota of widths, and the rest are visited.

part proofs/census

import ./category { Category }
import ./range { Amount }
import ./tally { Tally, no_limit }

// Fewer children than this are quicker to visit than to count.
const fewest_children = 8

// The quota is this many widths, and one more for each so many children. Children are only left
// uncounted once it's met, so visiting them takes a time that goes by the number of widths.
const base_quota = 2
const children_per_width = 32

// Corrections may take the widths to this many times the quota before any child is uncounted.
// Otherwise one child's corrections could have all the others counted and uncounted each time.
const overrun_factor = 2

pub fn is_worthwhile(children: Size) -> Bool { children >= fewest_children }

pub type Census {
  // How many of the counted children have each width, of those that have a limit and aren't exact.
  counts: Map<Amount, Size> = Map(),
  // The sum of the widths of those with no limit, which would otherwise need a count for each
  // floor. A remainder only needs it when there's just one of them.
  unlimited_width: i128 = 0,
  // How many children are counted, from the first on.
  counted: Size = 0,
}

pub fn Census.new() -> Census { Census {} }

// Adds up how far each child's width is above a slack, whether or not the child is counted.
pub fn Census.excess(self, children: Map<Text, Category>, slack: Amount) -> i128 {
  proved require @describes(children.values())
  proved require unlimited_count(children.values()) <= 1
  claim result == excess_of(children.values(), slack)

  spec all = children.values()
  spec unlimited = max(@unlimited_width - slack, 0)
  proof unlimited_width_is_bounded(all[..@counted])
  var excess = max(@unlimited_width - slack, 0)
  for i in 0..@counts.size {
    invariant excess == unlimited + excess_among(all[..@counted], @counts.keys()[..i], slack)

    proof one_more_width(all[..@counted], @counts.keys(), i, slack)
    proof excess_among_is_bounded(all[..@counted], @counts.keys()[..i], slack)
    excess += i128(max(@counts.key_at(i) - slack, 0)) * @counts.value_at(i)
  }

  proof has_every_width(@counts, all[..@counted], slack)
  proof excess_splits(all[..@counted], slack)
  for i in @counted..children.size {
    invariant excess == excess_of(all[..i], slack)

    proof excess_is_bounded(all[..i], slack)
    excess += max(children.value_at(i).tally.width() - slack, 0)
  }

  excess
}

// Notes that the child at a position is about to have another width.
pub inline fn Census.replace(
  edit self,
  children: Map<Text, Category>,
  position: Int,
  child: Category,
) {
  proved require @describes(children.values()) and 0 <= position < children.size
  claim @describes(children.values().with_item_at(position, child))

  if position >= @counted { return }
  proof unlimited_width_is_bounded(children.values()[..@counted])
  @uncount(children.value_at(position).tally)
  @count(child.tally)
}

// Notes that the child at a position is about to go, and that the last one will take its place.
pub fn Census.remove(edit self, children: Map<Text, Category>, position: Int) {
  proved require @describes(children.values()) and 0 <= position < children.size
  claim @describes(children.values().swap_removed(position))

  proof unlimited_width_is_bounded(children.values()[..@counted])
  if @counted < children.size {
    @replace(children, position, children.value_at(children.size - 1))
  } else {
    @uncount(children.value_at(position).tally)
    @counted -= 1
  }
}

// Counts more children if the quota allows, or fewer if there are far too many widths.
pub fn Census.rebalance(edit self, children: Map<Text, Category>) {
  proved require @describes(children.values())
  claim @describes(children.values())

  quota = base_quota + children.size / children_per_width
  if @counts.size > overrun_factor * quota {
    while @counted > 0 and @counts.size > quota {
      invariant @describes(children.values())
      decreases @counted

      proof unlimited_width_is_bounded(children.values()[..@counted])
      @counted -= 1
      @uncount(children.value_at(@counted).tally)
    }
  }

  while @counted < children.size and @counts.size < quota {
    invariant @describes(children.values())
    decreases children.size - @counted

    proof unlimited_width_is_bounded(children.values()[..@counted])
    @count(children.value_at(@counted).tally)
    @counted += 1
  }
}

// Frees the memory of widths that are no longer counted.
pub fn Census.shrink_to_fit(edit self) { @counts.shrink_to_fit() }

inline fn Census.count(edit self, child: Tally) {
  proved require @unlimited_width <= no_limit * Size.largest() and child.is_consistent()
  proved require not child.has_limit() or (@counts.get(Int(child.width())) else 0) < Size.largest()

  if not child.has_limit() {
    @unlimited_width += child.width()
  } else if child.width() > 0 {
    @counts.get_or_insert(Int(child.width()), 0) += 1
  }
}

inline fn Census.uncount(edit self, child: Tally) {
  proved require @unlimited_width >= 0 and child.is_consistent()
  proved require if child.has_limit() and child.width() > 0 {
    (@counts.get(Int(child.width())) else 0) > 0
  }

  if not child.has_limit() {
    @unlimited_width -= child.width()
  } else if child.width() > 0 {
    edit count = @counts.get(Int(child.width())) else panic("the width was counted")
    count -= 1
    if count == 0 { @counts.swap_remove(Int(child.width())) }
  }
}

// The rest of this file is only for claims.

// Whether the counts are those of the first of these children.
pub spec fn Census.describes(self, children: [Category]) -> Bool {
  @counted <= children.size
    and are_counts_of(@counts, children[..@counted])
    and @unlimited_width == unlimited_width_of(children[..@counted])
}

spec fn are_counts_of(counts: Map<Amount, Size>, children: [Category]) -> Bool {
  every width: Amount {
    (counts.get(width) else 0) == if width == 0 { 0 } else { count_of(children, width) }
  }
}

// How many children have a limit and this width.
spec fn count_of(children: [Category], width: Int) -> Int {
  children.count(child => child.tally.has_limit() and child.tally.width() == width)
}

spec fn unlimited_width_of(children: [Category]) -> Int {
  children.sum(child => if child.tally.has_limit() { 0 } else { child.tally.width() })
}

pub spec fn unlimited_count(children: [Category]) -> Int {
  children.count(child => not child.tally.has_limit())
}

// The sum of how far each child's width is above a slack.
pub spec fn excess_of(children: [Category], slack: Int) -> Int {
  children.sum(child => max(child.tally.width() - slack, 0))
}
