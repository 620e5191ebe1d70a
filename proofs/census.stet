// The lemmas by which a sum over the counts is the sum over the children that they count.

part of census

// The excess of just those children that have one of these widths.
spec fn excess_among(children: [Category], widths: [Amount], slack: Int) -> Int {
  children.sum(child => {
    if widths.has(child.tally.width()) { max(child.tally.width() - slack, 0) } else { 0 }
  })
}

proof fn one_more_width(children: [Category], widths: [Amount], i: Int, slack: Int) {
  require 0 <= i < widths.size and not widths[..i].has(widths[i])
  claim excess_among(children, widths[..i + 1], slack)
    == excess_among(children, widths[..i], slack)
      + max(widths[i] - slack, 0) * children.count(child => child.tally.width() == widths[i])

  if children.size > 0 {
    one_more_width(children[..children.size - 1], widths, i, slack)
  }
}

proof fn has_every_width(counts: Map<Amount, Size>, children: [Category], slack: Amount) {
  require are_counts_of(counts, children)
  claim excess_among(children, counts.keys(), slack) == excess_of(children, slack)

  prove every child in children {
    child.tally.width() == 0 or counts.keys().has(child.tally.width())
  }
}

proof fn excess_among_is_bounded(children: [Category], widths: [Amount], slack: Amount) {
  claim 0
    <= excess_among(children, widths, slack)
    <= excess_among(children, widths, 0)
    <= children.size * no_limit

  if children.size > 0 {
    excess_among_is_bounded(children[..children.size - 1], widths, slack)
  }
}

pub proof fn excess_is_bounded(children: [Category], slack: Amount) {
  claim 0 <= excess_of(children, slack) <= excess_of(children, 0) <= children.size * no_limit

  if children.size > 0 { excess_is_bounded(children[..children.size - 1], slack) }
}
