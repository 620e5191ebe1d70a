// The lemmas by which a sum over the counts is the sum over the children that they count.

part of census

// The excess of just those children that have a limit and one of these widths.
spec fn excess_among(children: [Category], widths: [Amount], slack: Int) -> Int {
  children.sum(child => {
    if child.tally.has_limit() and widths.has(Int(child.tally.width())) {
      max(child.tally.width() - slack, 0)
    } else {
      0
    }
  })
}

// The excess of all the children that have a limit.
spec fn limited_excess(children: [Category], slack: Int) -> Int {
  children.sum(child => if child.tally.has_limit() {
    max(child.tally.width() - slack, 0)
  } else {
    0
  })
}

proof fn one_more_width(children: [Category], widths: [Amount], i: Int, slack: Int) {
  require 0 <= i < widths.size and not widths[..i].has(widths[i])
  claim excess_among(children, widths[..i + 1], slack)
    == excess_among(children, widths[..i], slack)
      + max(widths[i] - slack, 0) * count_of(children, widths[i])

  if children.size > 0 {
    one_more_width(children[..children.size - 1], widths, i, slack)
  }
}

proof fn has_every_width(counts: Map<Amount, Size>, children: [Category], slack: Amount) {
  require are_counts_of(counts, children)
  claim excess_among(children, counts.keys(), slack) == limited_excess(children, slack)

  prove every child in children {
    if child.tally.has_limit() and child.tally.width() > 0 {
      counts.keys().has(Int(child.tally.width()))
    }
  }
}

// With one child at most that has no limit, the sum of such widths is that child's own.
proof fn excess_splits(children: [Category], slack: Amount) {
  claim if unlimited_count(children) == 0 { unlimited_width_of(children) == 0 }
  claim if unlimited_count(children) <= 1 {
    excess_of(children, slack)
      == limited_excess(children, slack) + max(unlimited_width_of(children) - slack, 0)
  }

  if children.size > 0 { excess_splits(children[..children.size - 1], slack) }
}

proof fn unlimited_width_is_bounded(children: [Category]) {
  claim 0 <= unlimited_width_of(children) <= children.size * no_limit

  if children.size > 0 { unlimited_width_is_bounded(children[..children.size - 1]) }
}

proof fn excess_among_is_bounded(children: [Category], widths: [Amount], slack: Amount) {
  claim 0 <= excess_among(children, widths, slack) <= children.size * no_limit

  if children.size > 0 {
    excess_among_is_bounded(children[..children.size - 1], widths, slack)
  }
}

pub proof fn excess_is_bounded(children: [Category], slack: Amount) {
  claim 0 <= excess_of(children, slack) <= children.size * no_limit

  if children.size > 0 { excess_is_bounded(children[..children.size - 1], slack) }
}
