// The lemmas behind the claims in category.stet and totals.stet.

part of category

pub proof fn every_category_fits(root: Category, path: [Text], depth: Int) {
  require 0 <= depth <= path.size

  spec tally = root.at(path, depth).tally
  claim tally.floor() <= root.least_at(path, depth) <= root.most_at(path, depth) <= tally.ceiling()
  claim root.least_at(path, depth) <= Int.max_value()

  if depth > 0 {
    every_category_fits(root, path, depth - 1)
    siblings_add_up(root.at(path, depth - 1), path[depth - 1])
  }
}

// What the other children add up to, whether or not the name is listed.
pub proof fn siblings_add_up(category: Category, name: Str) {
  spec others = children_but(category, name)
  spec named = category.child(name).tally
  claim others.sum(child => child.tally.floor()) == category.tally.beneath - named.floor()
  claim others.sum(child => child.tally.ceiling())
    == category.tally.ceiling_sum
      - if category.children.by_name.has(name) { named.ceiling() } else { 0 }
  claim 0 <= others.sum(child => child.tally.floor()) <= others.sum(child => child.tally.ceiling())

  floors_are_within_ceilings(children_but(category, name))
}

pub proof fn floors_are_within_ceilings(children: [Category]) {
  claim 0
    <= children.sum(child => child.tally.floor())
    <= children.sum(child => child.tally.ceiling())
    <= children.size * no_limit
}

// Says what an edit does to what was at any path.
pub proof fn edit_is_local(
  before: Category,
  after: Category,
  path: [Text],
  change: Change,
  other: [Text],
) {
  require is_edit(before, after, path, change)
  claim is_edit_at(before, after, path, change, other)

  edit_at_depth(before, after, path, change, other, other.size)
}

proof fn edit_at_depth(
  before: Category,
  after: Category,
  path: [Text],
  change: Change,
  other: [Text],
  depth: Int,
) {
  require is_edit(before, after, path, change)
  require 0 <= depth <= other.size

  spec moved = destination(path, change, other)
  claim if depth <= path.size and other[..depth] == path[..depth] {
    is_edit(before.at(other, depth), after.at(moved, depth), path[depth..], change)
      and after.lists(moved, depth)
  } else if removes(path, change, other, depth) {
    identical(after.at(other, depth), blank) and not after.lists(other, depth)
  } else {
    identical(before.at(other, depth), after.at(moved, depth))
      and after.lists(moved, depth) == before.lists(other, depth)
  }

  if depth > 0 { edit_at_depth(before, after, path, change, other, depth - 1) }
}

// Nothing is known at or beneath a category that isn't listed, so a listed one's ancestors are too.
pub proof fn unlisted_is_blank(root: Category, prefix: [Text], path: [Text]) {
  claim if prefix.is_prefix_of(path) and not root.lists(prefix, prefix.size) {
    identical(root.at(path, path.size), blank) and not root.lists(path, path.size)
  }

  if prefix.is_prefix_of(path) and not root.lists(prefix, prefix.size) {
    stays_unlisted(root, path, prefix.size)
  }
}

proof fn unlisted_from(root: Category, path: [Text], depth: Int) {
  require 0 <= depth <= path.size
  claim root.lists(path, depth)
    or (identical(root.at(path, path.size), blank) and not root.lists(path, path.size))

  if not root.lists(path, depth) { stays_unlisted(root, path, depth) }
}

proof fn stays_unlisted(root: Category, path: [Text], depth: Int) {
  require 0 <= depth <= path.size and not root.lists(path, depth)
  claim identical(root.at(path, path.size), blank) and not root.lists(path, path.size)
  decreases path.size - depth

  if depth < path.size { stays_unlisted(root, path, depth + 1) }
}

pub proof fn listed_can_list(root: Category, path: [Text], depth: Int) {
  require 0 <= depth <= path.size
  claim if root.lists(path, depth) { root.can_list(path, depth) }

  if depth > 0 { listed_can_list(root, path, depth - 1) }
}

pub proof fn blank_is_blank_throughout(path: [Text], depth: Int) {
  claim identical(blank.at(path, depth), blank)

  if 0 < depth <= path.size { blank_is_blank_throughout(path, depth - 1) }
}

// Says what some of a category's children hold at least, between them.
proof fn sum_of_leasts(parent: Category, children: [Category], least: Int) {
  require not parent.tally.is_closed or least <= parent.tally.ceiling_sum

  spec sum = children.sum(child => parent.least_of(child, least))
  spec floors = children.sum(child => child.tally.floor())
  spec ceilings = children.sum(child => child.tally.ceiling())
  spec slack = if parent.tally.is_closed { parent.tally.ceiling_sum - least } else { no_limit }
  claim 0 <= floors <= ceilings and floors <= sum <= max(floors, ceilings - slack)
  claim if slack >= no_limit { sum == floors }
  claim if parent.tally.is_closed { sum == floors + excess_of(children, slack) }
  claim unlimited_count(children) * no_limit <= ceilings

  if children.size > 0 { sum_of_leasts(parent, children[..children.size - 1], least) }
}

// The least amounts that the children's own paths lead to are the ones that their parent adds up.
pub proof fn children_hold_at_least(root: Category, path: [Text]) {
  spec parent = root.at(path, path.size)
  claim parent.children.by_name.keys().sum(name => root.least_at(path + [name], path.size + 1))
    == parent.children.by_name.values()
      .sum(child => parent.least_of(child, root.least_at(path, path.size)))

  category = root.at(path, path.size)
  names = category.children.by_name.keys()
  children = category.children.by_name.values()
  prove every i, name in names {
    root.least_at(path + [name], path.size + 1)
      == category.least_of(children[i], root.least_at(path, path.size))
  } by {
    ignores_rest(root, path, name, path.size)
  }
}

proof fn ignores_rest(root: Category, path: [Text], name: Text, depth: Int) {
  require 0 <= depth <= path.size
  claim identical(root.at(path + [name], depth), root.at(path, depth))
  claim root.least_at(path + [name], depth) == root.least_at(path, depth)

  if depth > 0 { ignores_rest(root, path, name, depth - 1) }
}
