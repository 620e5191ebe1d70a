// Decides whether an edit leaves the figures possible, and if not, says where and why.

import ./category { Category, Change, blank }
import ./proposal {
  Proposal, acceptable_fits, beneath_is_bounded, level_is_right, tally_after_is_right,
  unlistable_below,
}
import ./range { Range }
import ./refusal { Refusal }
import ./tally { Span, ceiling_of }

// Fails unless a change at a path below this root would leave the figures possible. It works from
// the bottom up, so the first impossible category that it meets is the deepest.
pub fn check(root: Category, path: [Text], change: Change) fails Refusal {
  spec proposal = Proposal { root, path, change }
  claim succeeds == proposal.fits()
  claim succeeds == proposal.is_acceptable()
  claim if fails refusal { proposal.is_explained_by(refusal) }
  claim if fails Refusal { reason: :exceeded(_) | :short(_), .. } { not proposal.fits_from(0) }

  proof acceptable_fits(proposal)
  var ancestors = List<read Category>(), current: read Category = root
  ancestors.reserve(path.size)
  for depth, name in path {
    invariant identical(current, root.at(path, depth)) and root.can_list(path, depth)
    invariant ancestors.size == depth
    invariant every level in 0..depth { identical(ancestors[level], root.at(path, level)) }

    proof unlistable_below(root, path, depth + 1)
    ancestors.push(current)
    if current.children.by_name.get(name) is some(child) {
      current = child
    } else if current.tally.is_closed {
      fail Refusal { category: path[..depth], reason: :closed_to(name) }
    } else {
      current = blank
    }
  }

  proof tally_after_is_right(proposal)
  proof beneath_is_bounded(proposal, path.size)
  edited = current.tally_after(change)
  var span = fit(path, edited.figure, edited.inside())
  for depth, parent in reverse ancestors {
    invariant identical(current, root.at(path, depth)) and proposal.fits_from(depth)
    invariant span.floor == proposal.floor(depth) and span.ceiling == proposal.ceiling(depth)
    invariant span.floor <= current.tally.floor() + Int.max_value()

    proof level_is_right(proposal, depth)
    proof beneath_is_bounded(proposal, depth)
    others = parent.tally.beside(current.tally)
    inside = Span { floor: others.floor + span.floor, ceiling: others.ceiling + span.ceiling }
    span = fit(path[..depth], parent.tally.figure, inside)
    current = parent
  }

  if span.floor > Int.max_value() { fail Refusal { category: [], reason: :too_large } }
}

// Returns what a category could hold, given its figure and what could lie beneath it.
fn fit(category: [Text], figure: Range?, inside: Span) -> Span fails Refusal {
  proved require inside.ceiling >= 0
  proved require inside.floor <= Int.max_value() + (figure?.greatest else inside.floor)

  least = figure?.least else 0
  if figure?.greatest is some(greatest) and inside.floor > greatest {
    fail Refusal { category, reason: :exceeded(Int(inside.floor - greatest)) }
  }

  if inside.ceiling < least {
    fail Refusal { category, reason: :short(Int(least - inside.ceiling)) }
  }

  Span { floor: max(least, inside.floor), ceiling: min(ceiling_of(figure), inside.ceiling) }
}
