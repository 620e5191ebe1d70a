// The lemmas by which a rename changes no answer, and only moves some. They take it as a swap of
// two names, for the reason that `has_swapped` gives.

part of category

// Whether one tree is the other with two names swapped at a listed path.
pub spec fn is_swap(before: Category, after: Category, path: [Text], swap: Change) -> Bool {
  swap is :rename_child(_, _)
    and before.lists(path, path.size)
    and is_edit(before, after, path, swap)
}

// Every category has the tally and the bounds that it had, wherever it's found now.
pub proof fn swap_keeps_bounds(
  before: Category,
  after: Category,
  path: [Text],
  swap: Change,
  other: [Text],
  depth: Int,
) {
  require is_swap(before, after, path, swap) and 0 <= depth <= other.size

  spec moved = destination(path, swap, other)
  claim is_alike(before.at(other, depth), after.at(moved, depth))
  claim after.lists(moved, depth) == before.lists(other, depth)
  claim after.least_at(moved, depth) == before.least_at(other, depth)
  claim after.most_at(moved, depth) == before.most_at(other, depth)

  edit_at_depth(before, after, path, swap, other, depth)
  if depth <= path.size and other[..depth] == path[..depth] {
    same_start(before, other, path, depth)
    alike_on_path(before, after.at(destination(path, swap, other), depth), path, swap, depth)
  }

  if depth > 0 {
    swap_keeps_bounds(before, after, path, swap, other, depth - 1)
  }
}

// Its children's least amounts add up to what they did, though they may be in another order.
pub proof fn swap_keeps_explained(
  before: Category,
  after: Category,
  path: [Text],
  swap: Change,
  other: [Text],
) {
  require is_swap(before, after, path, swap)

  spec moved = destination(path, swap, other)
  claim after.at(moved, moved.size).children.by_name
      .keys()
      .sum(name => after.least_at(moved + [name], moved.size + 1))
    == before.at(other, other.size).children.by_name
      .keys()
      .sum(name => before.least_at(other + [name], other.size + 1))

  swap_keeps_bounds(before, after, path, swap, other, other.size)
  children_hold_at_least(before, other)
  children_hold_at_least(after, moved)
  alike_explain_alike(
    before.at(other, other.size),
    after.at(moved, other.size),
    before.least_at(other, other.size),
  )
}

proof fn alike_explain_alike(before: Category, after: Category, least: Int) {
  require is_alike(before, after)
  claim after.children.by_name.values().sum(child => after.least_of(child, least))
    == before.children.by_name.values().sum(child => before.least_of(child, least))

  slack = before.tally.ceiling_sum - least
  if before.tally.is_closed {
    prove after.children.by_name.values().sum(child => after.least_of(child, least))
      == tallies(after).sum(tally => max(tally.floor(), tally.ceiling() - slack))
    prove before.children.by_name.values().sum(child => before.least_of(child, least))
      == tallies(before).sum(tally => max(tally.floor(), tally.ceiling() - slack))
  }
}

// Whether two categories have the same tally, and so do their children, in some order.
pub spec fn is_alike(before: Category, after: Category) -> Bool {
  after.tally == before.tally and is_permutation(tallies(after), tallies(before))
}

spec fn tallies(category: Category) -> List<Tally> {
  category.children.by_name.values().map(child => child.tally)
}

proof fn same_start(root: Category, one: [Text], other: [Text], depth: Int) {
  require 0 <= depth <= min(one.size, other.size) and one[..depth] == other[..depth]
  claim identical(root.at(one, depth), root.at(other, depth))
  claim root.lists(one, depth) == root.lists(other, depth)

  if depth > 0 { same_start(root, one, other, depth - 1) }
}

// Works up from the swap, since each tally on the path comes from those beneath it.
proof fn alike_on_path(root: Category, after: Category, path: [Text], swap: Change, depth: Int) {
  require 0 <= depth <= path.size and root.lists(path, path.size)
  require swap is :rename_child(_, _) and is_edit(root.at(path, depth), after, path[depth..], swap)
  claim is_alike(root.at(path, depth), after)
  decreases path.size - depth

  before = root.at(path, depth)
  if depth < path.size {
    alike_on_path(root, after.child(path[depth]), path, swap, depth + 1)
    alike_by_children(before, after, path[depth], path[depth])
  } else if swap is :rename_child(first, second) {
    alike_by_children(before, after, first, second)
  }
}

// Give the same name twice for children that have kept their names.
proof fn alike_by_children(before: Category, after: Category, first: Text, second: Text) {
  require after.tally.figure == before.tally.figure
  require after.tally.is_closed == before.tally.is_closed
  require every name: Text {
    after.children.by_name.get(swapped(name, first, second))?.tally
      == before.children.by_name.get(name)?.tally
  }

  claim is_alike(before, after)

  names = before.children.by_name.keys().map(name => swapped(name, first, second))
  prove names.all_distinct(name => name)
  prove after.children.by_name.keys().all_distinct(name => name)
  prove every name in names { after.children.by_name.keys().has(name) }
  prove every name in after.children.by_name.keys() { names.has(name) } by {
    // Swapping twice gives the name back.
    prove swapped(swapped(name, first, second), first, second) == name
    prove before.children.by_name.has(swapped(name, first, second))
    prove before.children.by_name.keys().has(swapped(name, first, second))
  }

  same_members(after.children.by_name.keys(), names)
  permutation_map(after.children.by_name.keys(), names, name => after.child(name).tally)
  prove after.children.by_name.keys().map(name => after.child(name).tally) == tallies(after)
  prove names.map(name => after.child(name).tally) == tallies(before)
  permutation_sum(tallies(after), tallies(before), tally => tally.floor())
  permutation_sum(tallies(after), tallies(before), tally => tally.ceiling())
}

proof fn same_members(one: [Text], other: [Text]) {
  require one.all_distinct(name => name) and other.all_distinct(name => name)
  require (every name in one { other.has(name) }) and every name in other { one.has(name) }
  claim is_permutation(one, other)
}
