// The tree of categories. Each keeps a tally of its children, so that a read or an edit only has to
// visit the categories on its path. Both are loops, so a path can be of any depth.

part proofs/category, proofs/swap

import ./census { excess_is_bounded, excess_of, unlimited_count }
import ./children { Children }
import ./proposal {
  Proposal, beneath_is_bounded, children_but, level_fits, level_is_right, tally_after_is_right,
}
import ./range { Amount, Range }
import ./tally { Span, Tally, ceiling_of, no_limit }

pub type Category {
  pub readonly tally: Tally = Tally {},
  pub readonly children: Children = Children.new(),
}
  // The tally is never out of date.
  claim @tally.beneath == @children.by_name.values().sum(child => child.tally.floor())
  claim @tally.capacity == @children.by_name.values().sum(child => child.tally.ceiling())
  // The amounts beneath a category can always add up to one that its figure allows.
  claim @tally.is_consistent()

pub fn Category.new() -> Category { Category {} }

// Stands in for any category that isn't listed, since nothing is known about one.
pub const blank = Category {}

pub data Place { category: read Category, bounds: Span }

// An edit of one category. Each of them also lists the category and its ancestors, if they're new.
pub type Change =
  | list
  | set_figure(Range?)
  | set_closed(Bool)
  | remove_child(Text)
  // Gives a child a new name, which has to be free. No tally depends on a name.
  | rename_child(Text, Text)

// Finds the category at a path below this root, if it's listed.
pub fn Category.find(self, path: [Text]) -> read Category? {
  from self
  claim (result is not none) == @lists(path, path.size)
  claim identical(result else blank, @at(path, path.size))

  var current: read Category = self
  for depth, name in path {
    invariant identical(current, @at(path, depth)) and @lists(path, depth)

    proof unlisted_from(self, path, depth + 1)
    current = try current.children.by_name.get(name)
  }

  current
}

// Finds the category at a path below this root, and the bounds that the whole tree gives it.
pub fn Category.locate(self, path: [Text]) -> Place {
  from self
  claim identical(result.category, @at(path, path.size))
  claim result.bounds.floor == @least_at(path, path.size)
  claim result.bounds.ceiling == @most_at(path, path.size)
  claim result.is_consistent() by { every_category_fits(self, path, path.size) }

  whole = Span { floor: @tally.floor(), ceiling: @tally.ceiling() }
  var place = Place { category: self, bounds: whole }
  for depth, name in path {
    invariant identical(place.category, @at(path, depth))
    invariant place.bounds.floor == @least_at(path, depth)
    invariant place.bounds.ceiling == @most_at(path, depth)

    proof every_category_fits(self, path, depth)
    parent = place.category
    if parent.children.by_name.get(name) is some(child) {
      bounds = parent.tally.share(place.bounds, child.tally)
      place = Place { category: child, bounds }
    } else {
      bounds = if parent.tally.is_closed {
        Span { floor: 0, ceiling: 0 }
      } else {
        parent.tally.share(place.bounds, blank.tally)
      }

      place = Place { category: blank, bounds }
    }
  }

  place
}

// Returns the sum of the children's least amounts, given the category's own least amount.
pub fn Category.explained(self, least: Amount) -> i128 {
  proved require @tally.floor() <= least <= @tally.ceiling()
  claim result == @children.by_name.values().sum(child => @least_of(child, least))
  claim 0 <= result <= least

  proof sum_of_leasts(self, @children.by_name.values(), least)
  if not @tally.is_closed or least == @tally.beneath { return @tally.beneath }

  // No child can be further than this below its ceiling. That holds none of them above its floor
  // if two have no limit.
  slack = @tally.capacity - least
  if slack >= no_limit { return @tally.beneath }

  // A child that's wider than the slack is held above its floor by the difference.
  proof excess_is_bounded(@children.by_name.values(), Int(slack))
  @tally.beneath + @children.excess(Int(slack))
}

// Returns the tally that a change would leave, which may be an impossible one.
pub fn Category.tally_after(self, change: Change) -> Tally {
  match change {
    :list | :rename_child(_, _) => @tally
    :set_figure(figure) => Tally { ..@tally, figure }
    :set_closed(is_closed) => Tally { ..@tally, is_closed }
    :remove_child(name) => {
      child = @children.by_name.get(name) else return @tally
      Tally {
        ..@tally,
        beneath: @tally.beneath - child.tally.floor(),
        capacity: @tally.capacity - child.tally.ceiling(),
      }
    }
  }
}

// A category whose child has been moved out, and where that child belongs.
type Detached { parent: Category, position: Int }

// Makes a change at a path below this root. The caller has checked that it fits.
pub fn Category.apply(edit self, path: [Text], change: Change) {
  proved require Proposal { root: self, path, change }.fits()
  proved require has_free_name(@at(path, path.size).children, change)
  claim is_edit(old self, self, path, change)
  claim every other: List<Text> { is_edit_at(old self, self, path, change, other) } by {
    edit_is_local(old self, self, path, change, other)
  }

  spec root = self
  spec proposal = Proposal { root, path, change }
  var ancestors = List<Detached>(), current = replace(edit self, Category {})
  ancestors.reserve(path.size)
  for depth, name in path {
    invariant identical(current, root.at(path, depth)) and ancestors.size == depth
    invariant every level in 0..depth {
      is_detached(root.at(path, level), ancestors[level], path[level])
    }

    (child, position) = current.detach(name)
    ancestors.push(Detached { parent: replace(edit current, child), position })
  }

  proof tally_after_is_right(proposal)
  proof level_fits(proposal, path.size)
  proof beneath_is_bounded(proposal, path.size)
  prove current.tally_after(change).is_consistent()
  current.tally = current.tally_after(change)
  change_children(edit current.children, change)

  for depth, name in reverse path {
    invariant ancestors.size == depth
    invariant every level in 0..depth {
      is_detached(root.at(path, level), ancestors[level], path[level])
    }

    invariant root.can_list(path, depth)
    invariant current.tally.floor() == proposal.floor(depth)
    invariant current.tally.ceiling() == proposal.ceiling(depth)
    invariant is_edit(root.at(path, depth), current, path[depth..], change)

    proof level_is_right(proposal, depth)
    proof level_fits(proposal, depth)
    prove is_detached(root.at(path, depth), ancestors[depth], name)
    Detached { parent, position } =
      ancestors.pop() else panic("each name on the path pushed an ancestor")
    child = replace(edit current, parent)
    current.attach(position, child)
    prove path[depth..][1..] == path[depth + 1..]
  }

  self = current
}

// Makes the part of a change that `tally_after` leaves out.
fn change_children(edit children: Children, change: Change) {
  proved require has_free_name(children, change)

  match change {
    :list | :set_figure(_) | :set_closed(_) => {}
    :remove_child(name) => children.remove(name)
    :rename_child(name, new_name) => children.rename(name, new_name)
  }
}

// Moves a child out, and leaves a blank one in its place. Returns its position too.
fn Category.detach(edit self, name: Str) -> (Category, Int) {
  claim identical(result.0, (old self).child(name))
  claim is_detached(old self, Detached { parent: self, position: result.1 }, name)

  proof floors_are_within_ceilings(@children.by_name.values())
  proof siblings_add_up(self, name)
  position = @children.by_name.position(name) else {
    @tally.capacity += no_limit
    return (Category {}, @children.add_blank(name))
  }

  child = @children.lend(position)
  @tally.beneath -= child.tally.floor()
  @tally.capacity += no_limit - child.tally.ceiling()
  (child, position)
}

// Puts a child in place of the blank one that `detach` left.
fn Category.attach(edit self, position: Int, take child: Category) {
  proved require 0 <= position < @children.by_name.size
    and identical(@children.by_name.value_at(position), blank)
  proved require @tally.beneath + child.tally.floor() <= Int.max_value()
  proved require @tally.beneath + child.tally.floor() <= ceiling_of(@tally.figure)
  proved require if @tally.is_closed {
    @tally.capacity - no_limit + child.tally.ceiling()
      >= max(@tally.figure?.least else 0, @tally.beneath + child.tally.floor())
  }

  claim is_attached(old self, self, position, old child)

  @tally.beneath += child.tally.floor()
  @tally.capacity -= no_limit - child.tally.ceiling()
  @children.put_back(position, child)
}

// The rest of this file is only for claims.

// Whether the bounds are in order, and within what the category alone allows.
pub spec fn Place.is_consistent(self) -> Bool {
  tally = @category.tally
  tally.floor() <= @bounds.floor <= @bounds.ceiling <= tally.ceiling() and @bounds.floor < no_limit
}

pub spec fn Category.child(self, name: Str) -> Category { @children.by_name.get(name) else blank }

// The category that the first `depth` names of a path lead to.
pub spec fn Category.at(self, path: [Text], depth: Int) -> Category {
  if 0 < depth <= path.size { @at(path, depth - 1).child(path[depth - 1]) } else { self }
}

// Whether that category is listed. The root always is.
pub spec fn Category.lists(self, path: [Text], depth: Int) -> Bool {
  if 0 < depth <= path.size { @at(path, depth - 1).children.by_name.has(path[depth - 1]) }
}

// The least that the category at this depth can hold.
pub spec fn Category.least_at(self, path: [Text], depth: Int) -> Int {
  if not 0 < depth <= path.size { return @tally.floor() }
  if not @lists(path, depth) { return 0 }
  @at(path, depth - 1).least_of(@at(path, depth), @least_at(path, depth - 1))
}

// The least that a listed child can hold, given the least that this category can.
pub spec fn Category.least_of(self, child: Category, least: Int) -> Int {
  if not @tally.is_closed { return child.tally.floor() }
  max(child.tally.floor(), least - (@tally.capacity - child.tally.ceiling()))
}

// The most that it can hold, or `no_limit`.
pub spec fn Category.most_at(self, path: [Text], depth: Int) -> Int {
  if not 0 < depth <= path.size { return @tally.ceiling() }
  parent = @at(path, depth - 1).tally
  child = @at(path, depth).tally
  most = @most_at(path, depth - 1)
  if parent.is_closed and not @lists(path, depth) { return 0 }
  if most == no_limit { return child.ceiling() }
  min(child.ceiling(), most - (parent.beneath - child.floor()))
}

// Whether the category at this depth is listed already, or could be without adding to a closed one.
pub spec fn Category.can_list(self, path: [Text], depth: Int) -> Bool {
  if not 0 < depth <= path.size { return true }
  parent = @at(path, depth - 1)
  @can_list(path, depth - 1)
    and (parent.children.by_name.has(path[depth - 1]) or not parent.tally.is_closed)
}

spec fn is_detached(before: Category, detached: Detached, name: Str) -> Bool {
  after = detached.parent
  child = before.child(name).tally
  after.tally.figure == before.tally.figure
    and after.tally.is_closed == before.tally.is_closed
    and after.tally.beneath == before.tally.beneath - child.floor()
    and after.tally.capacity
      == before.tally.capacity
        + no_limit
        - (if before.children.by_name.has(name) { child.ceiling() } else { 0 })
    and after.children.by_name.position(name) == detached.position
    and identical(after.children.by_name.get(name), some(blank))
    and keeps_siblings(before, after, name)
}

spec fn is_attached(before: Category, after: Category, position: Int, child: Category) -> Bool {
  after.tally.figure == before.tally.figure
    and after.tally.is_closed == before.tally.is_closed
    and after.tally.beneath == before.tally.beneath + child.tally.floor()
    and after.tally.capacity == before.tally.capacity - no_limit + child.tally.ceiling()
    and 0 <= position < before.children.by_name.size
    and identical(after.children.by_name.get(before.children.by_name.key_at(position)), some(child))
    and keeps_siblings(before, after, before.children.by_name.key_at(position))
}

spec fn keeps_siblings(before: Category, after: Category, name: Str) -> Bool {
  every other: Text {
    other == name
      or identical(after.children.by_name.get(other), before.children.by_name.get(other))
  }
}

// Whether no child has the new name, if the change is a rename.
spec fn has_free_name(children: Children, change: Change) -> Bool {
  if change is :rename_child(_, new_name) { not children.by_name.has(new_name) }
}

// Moving a child to a free name comes to the same as swapping the two names. The claims call it a
// swap, since that pairs each path before the rename with just one path after it.
spec fn has_swapped(before: Category, after: Category, first: Str, second: Str) -> Bool {
  every name: Text {
    identical(
      after.children.by_name.get(swapped(name, first, second)),
      before.children.by_name.get(name),
    )
  }
}

spec fn swapped(name: Text, first: Text, second: Text) -> Text {
  if name == first { second } else if name == second { first } else { name }
}

// Where what was at `other` is found after an edit.
pub spec fn destination(path: [Text], change: Change, other: [Text]) -> List<Text> {
  if change is :rename_child(first, second)
      and path.size < other.size
      and path.is_prefix_of(other) {
    return other.with_item_at(path.size, swapped(other[path.size], first, second))
  }

  other
}

// Whether the figure and the closed mark are what this change makes them.
pub spec fn is_changed(before: Tally, after: Tally, change: Change) -> Bool {
  after.figure == (if change is :set_figure(figure) { figure } else { before.figure })
    and after.is_closed
      == (if change is :set_closed(is_closed) { is_closed } else { before.is_closed })
}

// Whether the figure, the closed mark and the listing that were at `other` are what an edit makes
// them.
pub spec fn is_edit_at(
  before: Category,
  after: Category,
  path: [Text],
  change: Change,
  other: [Text],
) -> Bool {
  if removes(path, change, other, other.size) {
    return identical(after.at(other, other.size), blank) and not after.lists(other, other.size)
  }

  moved = destination(path, change, other)
  after.lists(moved, other.size) == (before.lists(other, other.size) or other.is_prefix_of(path))
    and is_changed(
      before.at(other, other.size).tally,
      after.at(moved, other.size).tally,
      if other == path { change } else { :list },
    )
}

// Whether an edit removes the category that the first `depth` names of `other` lead to.
spec fn removes(path: [Text], change: Change, other: [Text], depth: Int) -> Bool {
  change is :remove_child(name)
    and path.size < depth <= other.size
    and path.is_prefix_of(other)
    and other[path.size] == name
}

// Whether one tree is the other with this change at this path, and with no other.
pub spec fn is_edit(before: Category, after: Category, path: [Text], change: Change) -> Bool {
  decreases path.size

  if path.first() is some(name) {
    return after.tally.figure == before.tally.figure
      and after.tally.is_closed == before.tally.is_closed
      and after.children.by_name.has(name)
      and keeps_siblings(before, after, name)
      and is_edit(before.child(name), after.child(name), path[1..], change)
  }

  is_changed(before.tally, after.tally, change)
    and if change is :remove_child(name) {
      not after.children.by_name.has(name) and keeps_siblings(before, after, name)
    } else if change is :rename_child(first, second) {
      has_swapped(before, after, first, second)
    } else {
      identical(after.children.by_name, before.children.by_name)
    }
}
