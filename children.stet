// A category's children. Every change to them is made here, which keeps their census current and
// frees the memory of those that have gone.

import ./category { Category, blank }
import ./census { Census, excess_of, unlimited_count }
import ./range { Amount }

pub type Children {
  pub readonly by_name: Map<Text, Category> = Map(),
  // Most categories have too few children to need this. It's boxed, so that those stay small.
  upkeep: Box<Upkeep>? = none,
}
  // The census is never out of date.
  claim if @upkeep is some(upkeep) { upkeep.census.describes(@by_name.values()) }

type Upkeep {
  census: Census = Census.new(),
  // The most children that there have been since memory was last freed, as of the last removal. A
  // Map keeps the memory for that many, and doesn't say how much it has.
  peak_size: Size = 0,
}

// Memory is freed once the peak is this many times the size, which spreads the cost of freeing it
// over the removals.
const shrink_factor = 4

// It counts no children, so it's true of any.
const empty_census = Census.new()

pub fn Children.new() -> Children { Children {} }

// Adds up how far each child's width is above a slack.
pub fn Children.excess(self, slack: Amount) -> i128 {
  proved require unlimited_count(@by_name.values()) <= 1
  claim result == excess_of(@by_name.values(), slack)

  (@upkeep?.census else empty_census).excess(@by_name, slack)
}

// An edit lends a child and puts it back at each level of its path. So those steps, and the
// census's part in them, are inline, which saves several percent of its time.

// Adds a blank child, for `put_back` to replace, and returns its position.
pub inline fn Children.add_blank(edit self, name: Str) -> Int {
  proved require not @by_name.has(name)

  @by_name[name] = Category.new()
  @by_name.size - 1
}

// Moves a child out, and leaves a blank one for `put_back` to replace.
pub inline fn Children.lend(edit self, position: Int) -> Category {
  proved require 0 <= position < @by_name.size

  if edit @upkeep is some(upkeep) { upkeep.census.replace(@by_name, position, blank) }
  replace(edit @by_name.value_at(position), Category.new())
}

// Ends an edit that `add_blank` or `lend` began.
pub inline fn Children.put_back(edit self, position: Int, take child: Category) {
  proved require 0 <= position < @by_name.size

  if edit @upkeep is some(upkeep) { upkeep.census.replace(@by_name, position, child) }
  @by_name.value_at(position) = child
  @settle()
}

pub fn Children.remove(edit self, name: Str) {
  // The size only falls here, so this is the one place that has to note its peak.
  if edit @upkeep is some(upkeep) { upkeep.peak_size = max(upkeep.peak_size, @by_name.size) }
  _ = @take_out(name)
  @settle()
  @free_unused_memory()
}

// Moves a child to a name that's free. It isn't copied, so its size doesn't matter.
pub fn Children.rename(edit self, name: Str, new_name: Str) {
  proved require not @by_name.has(new_name)

  // Only their order changes, so the parent's tally still holds.
  claim @by_name.values().sum(child => child.tally.floor())
    == (old @by_name).values().sum(child => child.tally.floor())
  claim @by_name.values().sum(child => child.tally.ceiling())
    == (old @by_name).values().sum(child => child.tally.ceiling())

  if take @take_out(name) is some(child) { @by_name[new_name] = child }
  @settle()
}

fn Children.take_out(edit self, name: Str) -> Category? {
  if edit @upkeep is some(upkeep) { upkeep.census.remove(@by_name, try @by_name.position(name)) }
  @by_name.swap_remove(name)
}

// Ends each edit. It starts the upkeep once there are enough children, and rebalances the census.
inline fn Children.settle(edit self) {
  claim identical(@by_name, old @by_name)

  if @upkeep is none and census.is_worthwhile(@by_name.size) { @upkeep = Box.of(Upkeep {}) }
  if edit @upkeep is some(upkeep) { upkeep.census.rebalance(@by_name) }
}

// Children that are too few for any upkeep take little memory, and keep it until all have gone.
fn Children.free_unused_memory(edit self) {
  claim identical(@by_name.entry_list(), old @by_name.entry_list())

  if @by_name.size > (@upkeep?.peak_size else 0) / shrink_factor { return }
  @by_name.shrink_to_fit()
  if not census.is_worthwhile(@by_name.size) { @upkeep = none }
  if edit @upkeep is some(upkeep) {
    upkeep.census.shrink_to_fit()
    upkeep.peak_size = @by_name.size
  }
}
