// The terms in which claims say what's at a path, and what its bounds are.

part of category

// Whether the bounds are in order, and within what the category alone allows.
pub spec fn Place.is_consistent(self) -> Bool {
  tally = @category.tally
  tally.floor() <= @bounds.floor <= @bounds.ceiling <= tally.ceiling() and @bounds.floor < no_limit
}

pub spec fn Category.child(self, name: Str) -> Category { @children.by_name.get(name) else blank }

// The category that the first `depth` names of a path lead to.
pub spec fn Category.at(self, path: [Text], depth: Int) -> Category {
  if 0 < depth <= path.size { @at(path, depth - 1).child(path[depth - 1]) } else { self }
}

// Whether that category is listed. The root always is.
pub spec fn Category.lists(self, path: [Text], depth: Int) -> Bool {
  if 0 < depth <= path.size { @at(path, depth - 1).children.by_name.has(path[depth - 1]) }
}

// The least that the category at this depth can hold.
pub spec fn Category.least_at(self, path: [Text], depth: Int) -> Int {
  if not 0 < depth <= path.size { return @tally.floor() }
  if not @lists(path, depth) { return 0 }
  @at(path, depth - 1).least_of(@at(path, depth), @least_at(path, depth - 1))
}

// The least that a listed child can hold, given the least that this category can.
pub spec fn Category.least_of(self, child: Category, least: Int) -> Int {
  if not @tally.is_closed { return child.tally.floor() }
  max(child.tally.floor(), least - (@tally.ceiling_sum - child.tally.ceiling()))
}

// The most that it can hold, or `no_limit`.
pub spec fn Category.most_at(self, path: [Text], depth: Int) -> Int {
  if not 0 < depth <= path.size { return @tally.ceiling() }
  parent = @at(path, depth - 1).tally
  child = @at(path, depth).tally
  most = @most_at(path, depth - 1)
  if parent.is_closed and not @lists(path, depth) { return 0 }
  if most == no_limit { return child.ceiling() }
  min(child.ceiling(), most - (parent.beneath - child.floor()))
}

// Whether the category at this depth is listed already, or could be without adding to a closed one.
pub spec fn Category.can_list(self, path: [Text], depth: Int) -> Bool {
  if not 0 < depth <= path.size { return true }
  parent = @at(path, depth - 1)
  @can_list(path, depth - 1)
    and (parent.children.by_name.has(path[depth - 1]) or not parent.tally.is_closed)
}
