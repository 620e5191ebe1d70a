// What it means for an edit to be possible, and for a refusal to be true. This module is only for
// claims.
//
// An impossible tree can't be built, so a proposal reads the tree as it stands and says what would
// differ along the edit's path. Like world.stet, it uses only the figures, the closed marks and the
// lists of children, and none of the sums that the code keeps.

part proofs/proposal

import ./category {
  Category, Change, every_category_fits, floors_are_within_ceilings, siblings_add_up,
}
import ./refusal { Refusal }
import ./range { Range }
import ./tally { ceiling_of, is_between, no_limit }
import ./world { World, agrees, example_parts, is_allowed, tally_is_sound, sum_is_allowed }

// An edit that hasn't been made. A depth picks a category on its path, from 0 for the root.
pub spec data Proposal { root: Category, path: List<Text>, change: Change }

// Whether the edit adds no child to a closed category, and leaves a way to give every category an
// amount, in which the whole map's fits in an Int.
pub spec fn Proposal.is_acceptable(self) -> Bool {
  @root.can_list(@path, @path.size)
    and any world: World { @agrees(world) and world.amount <= Int.max_value() }
}

// Whether all that a refusal says of the edit is true. A total is only blamed if everything beneath
// it would be possible, so it's the deepest one that would be broken.
pub spec fn Proposal.is_explained_by(self, refusal: Refusal) -> Bool {
  depth = refusal.category.size
  if not refusal.category.is_prefix_of(@path) { return false }
  if refusal.reason is not :closed_to(_) and not @root.can_list(@path, @path.size) { return false }

  match refusal.reason {
    :negative | :least_above_greatest | :unit_below_one | :not_a_multiple => false
    :not_listed | :no_name => false
    :exceeded(excess) => excess > 0
      and @figure(depth)?.greatest is some(greatest)
      and @is_least_beneath(depth, greatest + excess)
    :short(shortfall) => shortfall > 0
      and @is_closed(depth)
      and @figure(depth) is some(figure)
      and @is_greatest_beneath(depth, figure.least - shortfall)
    :closed_to(name) =>
      @path.get(depth) == name and @is_closed(depth) and not @root.lists(@path, depth + 1)
    :too_large => depth == 0 and (any world: World { @agrees(world) }) and every world: World {
      if @agrees(world) { world.amount > Int.max_value() }
    }
  }
}

// Whether this is the least that the amounts beneath a category could add up to.
spec fn Proposal.is_least_beneath(self, depth: Int, amount: Int) -> Bool {
  (any world: World { @agrees_beneath(world, depth) and world.amount == amount })
    and every world: World {
      if @agrees_beneath(world, depth) { world.amount >= amount }
    }
}

spec fn Proposal.is_greatest_beneath(self, depth: Int, amount: Int) -> Bool {
  (any world: World { @agrees_beneath(world, depth) and world.amount == amount })
    and every world: World {
      if @agrees_beneath(world, depth) { world.amount <= amount }
    }
}

// Whether the world would agree with the whole tree after the edit.
spec fn Proposal.agrees(self, world: World) -> Bool {
  @agrees_beneath(world, 0) and @keeps_figure(world, 0)
}

// Whether the world would agree with a category and its descendants, leaving aside the category's
// own figure. Its parts are for the untouched children, and then for the next one on the path.
spec fn Proposal.agrees_beneath(self, world: World, depth: Int) -> Bool {
  decreases @path.size - depth

  others = @untouched(depth)
  world.parts.size == others.size + (if depth < @path.size { 1 } else { 0 })
    and (every i, child in others { agrees(world.parts[i], child) })
    and world.unlisted() >= 0
    and (not @is_closed(depth) or world.unlisted() == 0)
    and if depth < @path.size {
      @agrees_beneath(world.parts[others.size], depth + 1)
        and @keeps_figure(world.parts[others.size], depth + 1)
    }
}

spec fn Proposal.keeps_figure(self, world: World, depth: Int) -> Bool {
  if @figure(depth) is some(figure) { figure.has(world.amount) }
}

// The figure that a category would have.
spec fn Proposal.figure(self, depth: Int) -> Range? {
  if depth == @path.size and @change is :set_figure(figure) { return figure }
  @root.at(@path, depth).tally.figure
}

// Whether a category would be closed.
spec fn Proposal.is_closed(self, depth: Int) -> Bool {
  if depth == @path.size and @change is :set_closed(is_closed) { return is_closed }
  @root.at(@path, depth).tally.is_closed
}

// A category's children, apart from one that's on the path or would be removed.
spec fn Proposal.untouched(self, depth: Int) -> List<Category> {
  category = @root.at(@path, depth)
  if @path.get(depth) is some(name) { return children_but(category, name) }
  if @change is :remove_child(name) { return children_but(category, name) }
  category.children.by_name.values()
}

pub spec fn children_but(category: Category, name: Str) -> List<Category> {
  i = category.children.by_name.position(name) else return category.children.by_name.values()
  category.children.by_name.values().without(i)
}
