// Proves that `refusal.check`, which sees only the tallies on a path, judges an edit as worlds do.

part of proposal

pub proof fn check_is_right(root: Category, path: [Text], change: Change) {
  spec proposal = Proposal { root, path, change }
  claim (refusal.check(root, path, change) succeeds) == proposal.is_acceptable()
  claim if refusal.check(root, path, change) fails given { proposal.is_explained_by(given) }

  edited = Proposal { root, path, change }
  tally_after_is_right(root, path, change)
  acceptable_fits(edited)
  prove every depth in 0..=path.size {
    if edited.fits_from(depth + 1) { edited.is_least_beneath(depth, edited.beneath(depth)) }
  } by {
    beneath_is_bounded(edited, depth)
  }
}

// These say what each tally on the path would be, in arithmetic that can't overflow.

spec fn Proposal.beneath(self, depth: Int) -> Int {
  claim result >= 0
  decreases @path.size - depth

  others = @untouched(depth).sum(child => child.tally.floor())
  if depth >= @path.size { return others }
  others + max(@figure(depth + 1)?.least else 0, @beneath(depth + 1))
}

// The most that could lie beneath a category.
spec fn Proposal.reach(self, depth: Int) -> Int {
  claim result >= 0
  decreases @path.size - depth

  if not @is_closed(depth) { return no_limit }
  others = @untouched(depth).sum(child => child.tally.ceiling())
  if depth >= @path.size { return others }
  others + min(ceiling_of(@figure(depth + 1)), @reach(depth + 1))
}

spec fn Proposal.floor(self, depth: Int) -> Int {
  max(@figure(depth)?.least else 0, @beneath(depth))
}

spec fn Proposal.ceiling(self, depth: Int) -> Int { min(ceiling_of(@figure(depth)), @reach(depth)) }

// Whether what's beneath a category could add up to this amount.
spec fn Proposal.reaches(self, depth: Int, amount: Int) -> Bool {
  is_between(amount, @beneath(depth), @reach(depth))
}

// Whether each figure on the path, from this depth down, could be reached.
spec fn Proposal.fits_from(self, top: Int) -> Bool {
  every depth in top..=@path.size { @fits_at(depth) }
}

spec fn Proposal.fits_at(self, depth: Int) -> Bool {
  if @figure(depth) is some(figure) { figure.has(@floor(depth)) and figure.least <= @reach(depth) }
}

// Whether the edit would leave a tree that can be built.
pub spec fn Proposal.fits(self) -> Bool {
  @root.can_list(@path, @path.size) and @fits_from(0) and @floor(0) <= Int.max_value()
}

proof fn tally_after_is_right(root: Category, path: [Text], change: Change) {
  spec proposal = Proposal { root, path, change }
  spec tally = root.at(path, path.size).tally_after(change)
  claim tally.figure == proposal.figure(path.size)
  claim tally.beneath == proposal.beneath(path.size)
  claim tally.inside().ceiling == proposal.reach(path.size)

  if change is :remove_child(name) { siblings_add_up(root.at(path, path.size), name) }
}

proof fn siblings_add_up(category: Category, name: Str) {
  spec named = category.child(name).tally
  claim children_but(category, name).sum(child => child.tally.floor())
    == category.tally.beneath - named.floor()
  claim children_but(category, name).count(child => child.tally.is_loose())
    == category.tally.loose_children
      - if category.children.has(name) { named.loose_count() } else { 0 }
}

proof fn acceptable_fits(proposal: Proposal) {
  claim (any world: World { proposal.agrees(world) }) == proposal.fits_from(0)
  claim every world: World {
    if proposal.agrees(world) { proposal.floor(0) <= world.amount }
  }

  claim (any world: World { proposal.agrees(world) and world.amount <= Int.max_value() })
    == (proposal.fits_from(0) and proposal.floor(0) <= Int.max_value())

  prove every world: World {
    if proposal.agrees(world) { proposal.fits_from(0) and proposal.floor(0) <= world.amount }
  } by {
    is_reached(proposal, world, 0)
  }

  if proposal.fits_from(0) {
    world = example_beneath(proposal, 0, proposal.floor(0))
    prove proposal.agrees(world)
  }
}

proof fn beneath_is_bounded(proposal: Proposal, depth: Int) {
  require 0 <= depth <= proposal.path.size and proposal.fits_from(depth + 1)
  claim proposal.is_least_beneath(depth, proposal.beneath(depth))
  claim proposal.reach(depth) >= no_limit
    or proposal.is_greatest_beneath(depth, proposal.reach(depth))

  least = example_beneath(proposal, depth, proposal.beneath(depth))
  prove proposal.agrees_beneath(least, depth)
  prove every world: World {
    if proposal.agrees_beneath(world, depth) { proposal.reaches(depth, world.amount) }
  } by {
    is_reached(proposal, world, depth)
  }
}

// No world has an amount that the tallies wouldn't reach.
proof fn is_reached(proposal: Proposal, world: World, depth: Int) {
  require 0 <= depth <= proposal.path.size and proposal.agrees_beneath(world, depth)
  claim proposal.reaches(depth, world.amount) and proposal.fits_from(depth + 1)
  decreases proposal.path.size - depth

  others = proposal.untouched(depth)
  parts = world.parts[..others.size]
  prove every i, part in parts { others[i].tally.allows(part.amount) } by {
    tally_is_sound(part, others[i])
  }

  sum_is_allowed(parts, others)
  if depth < proposal.path.size { is_reached(proposal, world.parts[others.size], depth + 1) }
}

// Builds a world with any amount that the tallies would reach. What's spare is unlisted, or if the
// category is closed, goes to a loose child.
spec fn example_beneath(proposal: Proposal, depth: Int, amount: Int) -> World {
  require 0 <= depth <= proposal.path.size
  require proposal.reaches(depth, amount) and proposal.fits_from(depth + 1)
  claim proposal.agrees_beneath(result, depth) and result.amount == amount
  decreases proposal.path.size - depth

  others = proposal.untouched(depth)
  spare = if proposal.is_closed(depth) { amount - proposal.beneath(depth) } else { 0 }
  if depth == proposal.path.size { return World { amount, parts: example_parts(others, spare) } }

  extra = min(spare, proposal.ceiling(depth + 1) - proposal.floor(depth + 1))
  part = example_beneath(proposal, depth + 1, proposal.floor(depth + 1) + extra)
  World { amount, parts: example_parts(others, spare - extra) + [part] }
}

// Builds a part for each child, which together hold this much more than their floors.
spec fn example_parts(children: [Category], spare: Int) -> List<World> {
  require spare == 0 or (spare > 0 and children.count(child => child.tally.is_loose()) > 0)
  claim result.size == children.size
  claim every i, child in children { agrees(result[i], child) }
  claim result.sum(part => part.amount) == children.sum(child => child.tally.floor()) + spare

  last = children.last() else return []
  extra = if last.tally.is_loose() { spare } else { 0 }
  example_parts(children[..children.size - 1], spare - extra)
    + [example(last, last.tally.floor() + extra)]
}
