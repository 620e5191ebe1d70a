// The lemmas by which `feasibility.check`, which sees only the tallies on a path, judges an edit as
// worlds do.

part of proposal

// These say what each tally on the path would be, in arithmetic that can't overflow.

pub spec fn Proposal.beneath(self, depth: Int) -> Int {
  claim result >= 0
  decreases @path.size - depth

  others = @untouched(depth).sum(child => child.tally.floor())
  if depth >= @path.size { return others }
  others + max(@figure(depth + 1)?.least else 0, @beneath(depth + 1))
}

// The most that could lie beneath a category.
pub spec fn Proposal.reach(self, depth: Int) -> Int {
  claim result >= 0
  decreases @path.size - depth

  if not @is_closed(depth) { return no_limit }
  others = @untouched(depth).sum(child => child.tally.ceiling())
  if depth >= @path.size { return others }
  others + min(ceiling_of(@figure(depth + 1)), @reach(depth + 1))
}

pub spec fn Proposal.floor(self, depth: Int) -> Int {
  max(@figure(depth)?.least else 0, @beneath(depth))
}

pub spec fn Proposal.ceiling(self, depth: Int) -> Int {
  min(ceiling_of(@figure(depth)), @reach(depth))
}

// Whether what's beneath a category could add up to this amount.
spec fn Proposal.reaches(self, depth: Int, amount: Int) -> Bool {
  is_between(amount, @beneath(depth), @reach(depth))
}

// Whether each figure on the path, from this depth down, could be reached.
pub spec fn Proposal.fits_from(self, top: Int) -> Bool {
  every depth in top..=@path.size { @fits_at(depth) }
}

spec fn Proposal.fits_at(self, depth: Int) -> Bool {
  if @figure(depth) is some(figure) { figure.has(@floor(depth)) and figure.least <= @reach(depth) }
}

// Whether the edit would leave a tree that can be built.
pub spec fn Proposal.fits(self) -> Bool {
  @root.can_list(@path, @path.size) and @fits_from(0) and @floor(0) <= Int.max_value()
}

pub proof fn tally_after_is_right(proposal: Proposal) {
  spec end = proposal.path.size
  spec tally = proposal.root.at(proposal.path, end).tally_after(proposal.change)
  claim tally.figure == proposal.figure(end)
  claim tally.beneath == proposal.beneath(end)
  claim tally.inside().ceiling == proposal.reach(end)

  if proposal.change is :remove_child(name) {
    siblings_add_up(proposal.root.at(proposal.path, proposal.path.size), name)
  }
}

// A category above the edit would hold what its other children do, and the next one on the path.
pub proof fn level_is_right(proposal: Proposal, depth: Int) {
  require 0 <= depth < proposal.path.size
    and proposal.root.can_list(proposal.path, proposal.path.size)

  spec parent = proposal.root.at(proposal.path, depth).tally
  spec child = proposal.root.at(proposal.path, depth + 1).tally
  claim proposal.beneath(depth) == parent.beneath - child.floor() + proposal.floor(depth + 1)
  claim proposal.reach(depth)
    == if parent.is_closed {
      parent.ceiling_sum - child.ceiling() + proposal.ceiling(depth + 1)
    } else {
      no_limit
    }

  claim child.floor() <= parent.beneath
  claim if parent.is_closed {
    parent.beneath - child.floor() <= parent.ceiling_sum - child.ceiling()
  }

  claim if parent.is_closed { proposal.root.lists(proposal.path, depth + 1) }

  can_list_above(proposal.root, proposal.path, depth + 1)
  siblings_add_up(proposal.root.at(proposal.path, depth), proposal.path[depth])
}

proof fn can_list_above(root: Category, path: [Text], depth: Int) {
  require 0 <= depth <= path.size and root.can_list(path, path.size)
  claim root.can_list(path, depth)
  decreases path.size - depth

  if depth < path.size { can_list_above(root, path, depth + 1) }
}

pub proof fn unlistable_below(root: Category, path: [Text], depth: Int) {
  require 0 <= depth <= path.size
  claim root.can_list(path, depth) or not root.can_list(path, path.size)
}

// If the whole map's floor would fit in an Int, so would each one on the path.
pub proof fn level_fits(proposal: Proposal, depth: Int) {
  require 0 <= depth <= proposal.path.size and proposal.fits()
  claim proposal.floor(depth) <= Int.max_value()

  if depth > 0 { level_fits(proposal, depth - 1) }
}

// An edit fits if it lets its category hold all that it could before.
pub proof fn widening_fits(root: Category, path: [Text], change: Change) {
  spec before = root.at(path, path.size).tally
  spec after = root.at(path, path.size).tally_after(change)
  claim if root.can_list(path, path.size)
      and after.floor() <= before.floor()
      and before.ceiling() <= after.ceiling() {
    Proposal { root, path, change }.fits()
  }

  proposal = Proposal { root, path, change }
  tally_after_is_right(proposal)
  if root.can_list(path, path.size) and proposal.is_wider_from(path.size) {
    wider_above(proposal, path.size)
  }
}

spec fn Proposal.is_wider_from(self, depth: Int) -> Bool {
  tally = @root.at(@path, depth).tally
  @fits_from(depth) and @floor(depth) <= tally.floor() and tally.ceiling() <= @ceiling(depth)
}

proof fn wider_above(proposal: Proposal, depth: Int) {
  require 0 <= depth <= proposal.path.size
    and proposal.root.can_list(proposal.path, proposal.path.size)
  require proposal.is_wider_from(depth)
  claim proposal.is_wider_from(0)

  if depth > 0 {
    level_is_right(proposal, depth - 1)
    wider_above(proposal, depth - 1)
  }
}

// A figure breaks no other if it has an amount that's within its category's bounds.
pub proof fn overlap_fits(root: Category, path: [Text], figure: Range, amount: Int) {
  require amount <= Int.max_value()
  claim if root.can_list(path, path.size)
      and figure.has(amount)
      and is_allowed(root, path, amount) {
    Proposal { root, path, change: :set_figure(figure) }.fits_from(0)
  }

  proposal = Proposal { root, path, change: :set_figure(figure) }
  tally_after_is_right(proposal)
  if root.can_list(path, path.size) and figure.has(amount) and is_allowed(root, path, amount) {
    overlaps_above(proposal, path.size)
  }
}

spec fn Proposal.overlaps_from(self, depth: Int) -> Bool {
  @fits_from(depth)
    and is_between(@floor(depth), 0, @root.most_at(@path, depth))
    and @root.least_at(@path, depth) <= @ceiling(depth)
}

proof fn overlaps_above(proposal: Proposal, depth: Int) {
  require 0 <= depth <= proposal.path.size
    and proposal.root.can_list(proposal.path, proposal.path.size)
  require proposal.overlaps_from(depth)
  claim proposal.fits_from(0)

  if depth > 0 {
    level_is_right(proposal, depth - 1)
    every_category_fits(proposal.root, proposal.path, depth - 1)
    overlaps_above(proposal, depth - 1)
  }
}

pub proof fn acceptable_fits(proposal: Proposal) {
  claim (any world: World { proposal.agrees(world) }) == proposal.fits_from(0)
  claim every world: World {
    if proposal.agrees(world) { proposal.floor(0) <= world.amount }
  }

  claim (any world: World { proposal.agrees(world) and world.amount <= Int.max_value() })
    == (proposal.fits_from(0) and proposal.floor(0) <= Int.max_value())

  prove every world: World {
    if proposal.agrees(world) { proposal.fits_from(0) and proposal.floor(0) <= world.amount }
  } by {
    is_reached(proposal, world, 0)
  }

  if proposal.fits_from(0) {
    world = example_beneath(proposal, 0, proposal.floor(0))
    prove proposal.agrees(world)
  }
}

pub proof fn beneath_is_bounded(proposal: Proposal, depth: Int) {
  require 0 <= depth <= proposal.path.size and proposal.fits_from(depth + 1)
  claim proposal.is_least_beneath(depth, proposal.beneath(depth))
  claim proposal.reach(depth) >= no_limit
    or proposal.is_greatest_beneath(depth, proposal.reach(depth))

  least = example_beneath(proposal, depth, proposal.beneath(depth))
  prove proposal.agrees_beneath(least, depth)
  is_reached(proposal, least, depth)
  if proposal.reach(depth) < no_limit {
    greatest = example_beneath(proposal, depth, proposal.reach(depth))
    prove proposal.agrees_beneath(greatest, depth)
  }

  prove every world: World {
    if proposal.agrees_beneath(world, depth) { proposal.reaches(depth, world.amount) }
  } by {
    is_reached(proposal, world, depth)
  }
}

// No world has an amount that the tallies wouldn't reach.
proof fn is_reached(proposal: Proposal, world: World, depth: Int) {
  require 0 <= depth <= proposal.path.size and proposal.agrees_beneath(world, depth)
  claim proposal.reaches(depth, world.amount) and proposal.fits_from(depth + 1)
  decreases proposal.path.size - depth

  others = proposal.untouched(depth)
  parts = world.parts[..others.size]
  prove every i, part in parts { others[i].tally.allows(part.amount) } by {
    tally_is_sound(part, others[i])
  }

  sum_is_allowed(parts, others)
  if depth < proposal.path.size { is_reached(proposal, world.parts[others.size], depth + 1) }
}

// Builds a world with any amount that the tallies would reach. What's spare is unlisted, or if the
// category is closed, is spread over its children.
spec fn example_beneath(proposal: Proposal, depth: Int, amount: Int) -> World {
  require 0 <= depth <= proposal.path.size
  require proposal.fits_from(depth + 1)
  require amount == proposal.beneath(depth)
    or proposal.beneath(depth) < amount <= min(proposal.reach(depth), no_limit)
  claim proposal.agrees_beneath(result, depth) and result.amount == amount
  decreases proposal.path.size - depth

  others = proposal.untouched(depth)
  spare = if proposal.is_closed(depth) { amount - proposal.beneath(depth) } else { 0 }
  if depth == proposal.path.size { return World { amount, parts: example_parts(others, spare) } }

  extra = min(spare, max(proposal.ceiling(depth + 1) - proposal.floor(depth + 1), 0))
  part = example_beneath(proposal, depth + 1, proposal.floor(depth + 1) + extra)
  World { amount, parts: example_parts(others, spare - extra) + [part] }
}
