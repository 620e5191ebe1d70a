// The lemmas behind the claims in category.stet and totals.stet.

part of category

pub proof fn every_category_fits(root: Category, path: [Text], depth: Int) {
  require 0 <= depth <= path.size

  spec tally = root.at(path, depth).tally
  claim tally.floor() <= root.least_at(path, depth) <= root.most_at(path, depth) <= tally.ceiling()
  claim root.least_at(path, depth) <= Int.max_value()

  if depth > 0 { every_category_fits(root, path, depth - 1) }
}

// Says what an edit does at any path.
pub proof fn edit_is_local(
  before: Category,
  after: Category,
  path: [Text],
  change: Change,
  other: [Text],
) {
  require is_edit(before, after, path, change)
  claim is_edit_at(before, after, path, change, other)

  edit_at_depth(before, after, path, change, other, other.size)
}

proof fn edit_at_depth(
  before: Category,
  after: Category,
  path: [Text],
  change: Change,
  other: [Text],
  depth: Int,
) {
  require is_edit(before, after, path, change)
  require 0 <= depth <= other.size
  claim if depth <= path.size and other[..depth] == path[..depth] {
    is_edit(before.at(other, depth), after.at(other, depth), path[depth..], change)
      and after.lists(other, depth)
  } else if removes(path, change, other, depth) {
    identical(after.at(other, depth), blank) and not after.lists(other, depth)
  } else {
    identical(before.at(other, depth), after.at(other, depth))
      and after.lists(other, depth) == before.lists(other, depth)
  }

  if depth > 0 { edit_at_depth(before, after, path, change, other, depth - 1) }
}

// Nothing is known at or beneath a category that isn't listed, so a listed one's ancestors are too.
pub proof fn unlisted_is_blank(root: Category, prefix: [Text], path: [Text]) {
  claim if prefix.is_prefix_of(path) and not root.lists(prefix, prefix.size) {
    identical(root.at(path, path.size), blank) and not root.lists(path, path.size)
  }

  if prefix.is_prefix_of(path) and not root.lists(prefix, prefix.size) {
    stays_unlisted(root, path, prefix.size)
  }
}

proof fn stays_unlisted(root: Category, path: [Text], depth: Int) {
  require 0 <= depth <= path.size and not root.lists(path, depth)
  claim identical(root.at(path, path.size), blank) and not root.lists(path, path.size)
  decreases path.size - depth

  if depth < path.size { stays_unlisted(root, path, depth + 1) }
}

pub proof fn blank_is_blank_throughout(path: [Text], depth: Int) {
  claim identical(blank.at(path, depth), blank)

  if 0 < depth <= path.size { blank_is_blank_throughout(path, depth - 1) }
}

proof fn ignores_rest(root: Category, path: [Text], name: Text, depth: Int) {
  require 0 <= depth <= path.size
  claim identical(root.at(path + [name], depth), root.at(path, depth))
  claim root.least_at(path + [name], depth) == root.least_at(path, depth)

  if depth > 0 { ignores_rest(root, path, name, depth - 1) }
}
