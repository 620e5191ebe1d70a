// The lemma behind the claims on renaming, in the terms that totals.stet defines.

part of totals

proof fn swap_moves_answers(
  before: Totals,
  after: Totals,
  path: [Text],
  swap: Change,
  other: [Text],
) {
  require category.is_swap(before.root, after.root, path, swap)

  spec moved = category.destination(path, swap, other)
  claim after.is_same_as(moved, before, other) and after.answers_as(moved, before, other)

  category.swap_keeps_bounds(before.root, after.root, path, swap, other, other.size)
  category.swap_keeps_explained(before.root, after.root, path, swap, other)
}
