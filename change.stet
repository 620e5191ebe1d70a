// How an edit changes the tree, once it's known to be possible. It moves each category on its path
// out of its parent, changes the last one, and puts them back with their tallies up to date.

part of category

// An edit of one category. Each of them also lists the category and its ancestors, if they're new.
pub type Change =
  | list
  | set_figure(Range?)
  | set_closed(Bool)
  | remove_child(Text)
  // Gives a child a new name, which has to be free. No tally depends on a name.
  | rename_child(Text, Text)

// Returns the tally that a change would leave, which may be an impossible one.
pub fn Category.tally_after(self, change: Change) -> Tally {
  match change {
    :list | :rename_child(_, _) => @tally
    :set_figure(figure) => Tally { ..@tally, figure }
    :set_closed(is_closed) => Tally { ..@tally, is_closed }
    :remove_child(name) => {
      child = @children.by_name.get(name) else return @tally
      Tally {
        ..@tally,
        beneath: @tally.beneath - child.tally.floor(),
        ceiling_sum: @tally.ceiling_sum - child.tally.ceiling(),
      }
    }
  }
}

// A category whose child has been moved out, and where that child belongs.
type Detached { parent: Category, position: Int }

// Makes a change at a path below this root. The caller has checked that it fits.
pub fn Category.apply(edit self, path: [Text], change: Change) {
  proved require Proposal { root: self, path, change }.fits()
  proved require has_free_name(@at(path, path.size).children, change)
  claim is_edit(old self, self, path, change)
  claim every other: List<Text> { is_edit_at(old self, self, path, change, other) } by {
    edit_is_local(old self, self, path, change, other)
  }

  spec root = self
  spec proposal = Proposal { root, path, change }
  var ancestors = List<Detached>(), current = replace(edit self, Category {})
  ancestors.reserve(path.size)
  for depth, name in path {
    invariant identical(current, root.at(path, depth)) and ancestors.size == depth
    invariant every level in 0..depth {
      is_detached(root.at(path, level), ancestors[level], path[level])
    }

    (child, position) = current.detach(name)
    ancestors.push(Detached { parent: replace(edit current, child), position })
  }

  proof tally_after_is_right(proposal)
  proof level_fits(proposal, path.size)
  proof beneath_is_bounded(proposal, path.size)
  prove current.tally_after(change).is_consistent()
  current.tally = current.tally_after(change)
  change_children(edit current.children, change)

  for depth, name in reverse path {
    invariant ancestors.size == depth
    invariant every level in 0..depth {
      is_detached(root.at(path, level), ancestors[level], path[level])
    }

    invariant root.can_list(path, depth)
    invariant current.tally.floor() == proposal.floor(depth)
    invariant current.tally.ceiling() == proposal.ceiling(depth)
    invariant is_edit(root.at(path, depth), current, path[depth..], change)

    proof level_is_right(proposal, depth)
    proof level_fits(proposal, depth)
    prove is_detached(root.at(path, depth), ancestors[depth], name)
    Detached { parent, position } =
      ancestors.pop() else panic("each name on the path pushed an ancestor")
    child = replace(edit current, parent)
    current.attach(position, child)
    prove path[depth..][1..] == path[depth + 1..]
  }

  self = current
}

// Makes the part of a change that `tally_after` leaves out.
fn change_children(edit children: Children, change: Change) {
  proved require has_free_name(children, change)

  match change {
    :list | :set_figure(_) | :set_closed(_) => {}
    :remove_child(name) => children.remove(name)
    :rename_child(name, new_name) => children.rename(name, new_name)
  }
}

// Moves a child out, and leaves a blank one in its place. Returns its position too.
fn Category.detach(edit self, name: Str) -> (Category, Int) {
  claim identical(result.0, (old self).child(name))
  claim is_detached(old self, Detached { parent: self, position: result.1 }, name)

  proof floors_are_within_ceilings(@children.by_name.values())
  proof siblings_add_up(self, name)
  position = @children.by_name.position(name) else {
    @tally.ceiling_sum += no_limit
    return (Category {}, @children.add_blank(name))
  }

  child = @children.lend(position)
  @tally.beneath -= child.tally.floor()
  @tally.ceiling_sum += no_limit - child.tally.ceiling()
  (child, position)
}

// Puts a child in place of the blank one that `detach` left.
fn Category.attach(edit self, position: Int, take child: Category) {
  proved require 0 <= position < @children.by_name.size
    and identical(@children.by_name.value_at(position), blank)
  proved require @tally.beneath + child.tally.floor() <= Int.max_value()
  proved require @tally.beneath + child.tally.floor() <= ceiling_of(@tally.figure)
  proved require if @tally.is_closed {
    @tally.ceiling_sum - no_limit + child.tally.ceiling()
      >= max(@tally.figure?.least else 0, @tally.beneath + child.tally.floor())
  }

  claim is_attached(old self, self, position, old child)

  @tally.beneath += child.tally.floor()
  @tally.ceiling_sum -= no_limit - child.tally.ceiling()
  @children.put_back(position, child)
}
