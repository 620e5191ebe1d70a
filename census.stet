// What a category with many children keeps about them, so that it needn't visit each one.
//
// A remainder only depends on how many children have each width, and a table has few widths as a
// rule. Where it has very many, counting them all would slow every edit and save little. So a
// census counts the children from the first on, as far as it has room, and the rest are visited.

part proofs/census

import ./category { Category }
import ./range { Amount }
import ./tally { no_limit }

pub type Census {
  // How many of the counted children have each width, apart from 0.
  counts: Map<Amount, Size> = Map(),
  counted: Size = 0,
  // The most children that the category has had since the census began, and so still has room for.
  pub readonly most_children: Size = 0,
}

// The sum of some widths, and the sum of how far each is above a slack.
pub data Spread { total: i128 = 0, excess: i128 = 0 }

pub fn Census.new() -> Census { Census {} }

// Adds up the widths of all the children, whether or not they're counted.
pub fn Census.spread(self, children: Map<Text, Category>, slack: Amount) -> Spread {
  proved require @describes(children.values())
  claim result.total == excess_of(children.values(), 0)
  claim result.excess == excess_of(children.values(), slack)

  spec all = children.values()
  var spread = Spread {}
  for i in 0..@counts.size {
    invariant spread.total == excess_among(all[..@counted], @counts.keys()[..i], 0)
    invariant spread.excess == excess_among(all[..@counted], @counts.keys()[..i], slack)

    proof one_more_width(all[..@counted], @counts.keys(), i, 0)
    proof one_more_width(all[..@counted], @counts.keys(), i, slack)
    proof excess_among_is_bounded(all[..@counted], @counts.keys()[..i], slack)
    spread.add(@counts.key_at(i), @counts.value_at(i), slack)
  }

  proof has_every_width(@counts, all[..@counted], 0)
  proof has_every_width(@counts, all[..@counted], slack)
  for i in @counted..children.size {
    invariant spread.total == excess_of(all[..i], 0)
    invariant spread.excess == excess_of(all[..i], slack)

    proof excess_is_bounded(all[..i], slack)
    spread.add(children.value_at(i).tally.width(), 1, slack)
  }

  spread
}

fn Spread.add(edit self, width: Amount, count: Size, slack: Amount) {
  proved require 0 <= @excess <= @total <= no_limit * Size.largest()

  @total += i128(width) * count
  @excess += i128(max(width - slack, 0)) * count
}

// Notes that the child at a position is about to have another width.
pub inline fn Census.replace(
  edit self,
  children: Map<Text, Category>,
  position: Int,
  child: Category,
) {
  proved require @describes(children.values()) and 0 <= position < children.size
  claim @describes(children.values().with_item_at(position, child))

  if position >= @counted { return }
  before = children.value_at(position).tally.width()
  after = child.tally.width()
  if before == after { return }
  decrement(edit @counts, before)
  increment(edit @counts, after)
}

// Notes that the child at a position is about to go, and that the last one will take its place.
pub fn Census.remove(edit self, children: Map<Text, Category>, position: Int) {
  proved require @describes(children.values()) and 0 <= position < children.size
  claim @describes(children.values().swap_removed(position))

  if @counted < children.size {
    @replace(children, position, children.value_at(children.size - 1))
  } else {
    decrement(edit @counts, children.value_at(position).tally.width())
    @counted -= 1
  }
}

// Counts as many children as there's room for. Any are only left over if there's a different width
// for every 32 children, so visiting them takes a time that goes by the number of widths.
pub fn Census.update(edit self, children: Map<Text, Category>) {
  proved require @describes(children.values())
  claim @describes(children.values())

  @most_children = max(@most_children, children.size)

  // The counts may grow to twice their room. Otherwise one child's corrections could have all the
  // others counted and uncounted each time.
  room = 2 + children.size / 32
  if @counts.size > 2 * room {
    while @counted > 0 and @counts.size > room {
      invariant @describes(children.values())
      decreases @counted

      @counted -= 1
      decrement(edit @counts, children.value_at(@counted).tally.width())
    }
  }

  while @counted < children.size and @counts.size < room {
    invariant @describes(children.values())
    decreases children.size - @counted

    increment(edit @counts, children.value_at(@counted).tally.width())
    @counted += 1
  }
}

fn increment(edit counts: Map<Amount, Size>, width: Amount) {
  proved require (counts.get(width) else 0) < Size.largest()

  if width > 0 { counts.get_or_insert(width, 0) += 1 }
}

fn decrement(edit counts: Map<Amount, Size>, width: Amount) {
  proved require width == 0 or (counts.get(width) else 0) > 0

  if width == 0 { return }
  edit count = counts.get(width) else panic("the width was counted")
  count -= 1
  if count == 0 { counts.swap_remove(width) }
}

// The rest of this file is only for claims.

// Whether the counts are those of the first of these children.
pub spec fn Census.describes(self, children: [Category]) -> Bool {
  @counted <= children.size and are_counts_of(@counts, children[..@counted])
}

spec fn are_counts_of(counts: Map<Amount, Size>, children: [Category]) -> Bool {
  every width: Amount {
    (counts.get(width) else 0)
      == if width == 0 { 0 } else { children.count(child => child.tally.width() == width) }
  }
}

// The sum of how far each child's width is above a slack.
pub spec fn excess_of(children: [Category], slack: Int) -> Int {
  children.sum(child => max(child.tally.width() - slack, 0))
}
