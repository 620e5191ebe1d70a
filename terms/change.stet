// The terms in which claims say what an edit changes, and what it leaves alone.

part of category

spec fn is_detached(before: Category, detached: Detached, name: Str) -> Bool {
  after = detached.parent
  child = before.child(name).tally
  after.tally.figure == before.tally.figure
    and after.tally.is_closed == before.tally.is_closed
    and after.tally.beneath == before.tally.beneath - child.floor()
    and after.tally.ceiling_sum
      == before.tally.ceiling_sum
        + no_limit
        - (if before.children.by_name.has(name) { child.ceiling() } else { 0 })
    and after.children.by_name.position(name) == detached.position
    and identical(after.children.by_name.get(name), some(blank))
    and keeps_siblings(before, after, name)
}

spec fn is_attached(before: Category, after: Category, position: Int, child: Category) -> Bool {
  after.tally.figure == before.tally.figure
    and after.tally.is_closed == before.tally.is_closed
    and after.tally.beneath == before.tally.beneath + child.tally.floor()
    and after.tally.ceiling_sum == before.tally.ceiling_sum - no_limit + child.tally.ceiling()
    and 0 <= position < before.children.by_name.size
    and identical(after.children.by_name.get(before.children.by_name.key_at(position)), some(child))
    and keeps_siblings(before, after, before.children.by_name.key_at(position))
}

spec fn keeps_siblings(before: Category, after: Category, name: Str) -> Bool {
  every other: Text {
    other == name
      or identical(after.children.by_name.get(other), before.children.by_name.get(other))
  }
}

// Whether no child has the new name, if the change is a rename.
spec fn has_free_name(children: Children, change: Change) -> Bool {
  if change is :rename_child(_, new_name) { not children.by_name.has(new_name) }
}

// Moving a child to a free name comes to the same as swapping the two names. The claims call it a
// swap, since that pairs each path before the rename with just one path after it.
spec fn has_swapped(before: Category, after: Category, first: Str, second: Str) -> Bool {
  every name: Text {
    identical(
      after.children.by_name.get(swapped(name, first, second)),
      before.children.by_name.get(name),
    )
  }
}

spec fn swapped(name: Text, first: Text, second: Text) -> Text {
  if name == first { second } else if name == second { first } else { name }
}

// Where what was at `other` is found after an edit.
pub spec fn destination(path: [Text], change: Change, other: [Text]) -> List<Text> {
  if change is :rename_child(first, second)
      and path.size < other.size
      and path.is_prefix_of(other) {
    return other.with_item_at(path.size, swapped(other[path.size], first, second))
  }

  other
}

// Whether the figure and the closed mark are what this change makes them.
pub spec fn is_changed(before: Tally, after: Tally, change: Change) -> Bool {
  after.figure == (if change is :set_figure(figure) { figure } else { before.figure })
    and after.is_closed
      == (if change is :set_closed(is_closed) { is_closed } else { before.is_closed })
}

// Whether the figure, the closed mark and the listing that were at `other` are what an edit makes
// them.
pub spec fn is_edit_at(
  before: Category,
  after: Category,
  path: [Text],
  change: Change,
  other: [Text],
) -> Bool {
  if removes(path, change, other, other.size) {
    return identical(after.at(other, other.size), blank) and not after.lists(other, other.size)
  }

  moved = destination(path, change, other)
  after.lists(moved, other.size) == (before.lists(other, other.size) or other.is_prefix_of(path))
    and is_changed(
      before.at(other, other.size).tally,
      after.at(moved, other.size).tally,
      if other == path { change } else { :list },
    )
}

// Whether an edit removes the category that the first `depth` names of `other` lead to.
spec fn removes(path: [Text], change: Change, other: [Text], depth: Int) -> Bool {
  change is :remove_child(name)
    and path.size < depth <= other.size
    and path.is_prefix_of(other)
    and other[path.size] == name
}

// Whether one tree is the other with this change at this path, and with no other.
pub spec fn is_edit(before: Category, after: Category, path: [Text], change: Change) -> Bool {
  decreases path.size

  if path.first() is some(name) {
    return after.tally.figure == before.tally.figure
      and after.tally.is_closed == before.tally.is_closed
      and after.children.by_name.has(name)
      and keeps_siblings(before, after, name)
      and is_edit(before.child(name), after.child(name), path[1..], change)
  }

  is_changed(before.tally, after.tally, change)
    and if change is :remove_child(name) {
      not after.children.by_name.has(name) and keeps_siblings(before, after, name)
    } else if change is :rename_child(first, second) {
      has_swapped(before, after, first, second)
    } else {
      identical(after.children.by_name, before.children.by_name)
    }
}
