// The tree of categories, and how to read it. Each keeps a tally of its children, so that a read or
// an edit only has to visit the categories on its path. Both are loops, so a path can be of any
// depth. The edits are in change.stet.

part change, terms/category, terms/change, proofs/category, proofs/swap

import ./census { excess_is_bounded, excess_of, unlimited_count }
import ./children { Children }
import ./proposal {
  Proposal, beneath_is_bounded, children_but, level_fits, level_is_right, tally_after_is_right,
}
import ./range { Amount, Range }
import ./tally { Span, Tally, ceiling_of, no_limit }

pub type Category {
  pub readonly tally: Tally = Tally {},
  pub readonly children: Children = Children.new(),
}
  // The tally is never out of date.
  claim @tally.beneath == @children.by_name.values().sum(child => child.tally.floor())
  claim @tally.ceiling_sum == @children.by_name.values().sum(child => child.tally.ceiling())
  // The amounts beneath a category can always add up to one that its figure allows.
  claim @tally.is_consistent()

pub fn Category.new() -> Category { Category {} }

// Stands in for any category that isn't listed, since nothing is known about one.
pub const blank = Category {}

pub data Place { category: read Category, bounds: Span }

// Finds the category at a path below this root, if it's listed.
pub fn Category.find(self, path: [Text]) -> read Category? {
  from self
  claim (result is not none) == @lists(path, path.size)
  claim identical(result else blank, @at(path, path.size))

  var current: read Category = self
  for depth, name in path {
    invariant identical(current, @at(path, depth)) and @lists(path, depth)

    proof unlisted_from(self, path, depth + 1)
    current = try current.children.by_name.get(name)
  }

  current
}

// Finds the category at a path below this root, and the bounds that the whole tree gives it.
pub fn Category.locate(self, path: [Text]) -> Place {
  from self
  claim identical(result.category, @at(path, path.size))
  claim result.bounds.floor == @least_at(path, path.size)
  claim result.bounds.ceiling == @most_at(path, path.size)
  claim result.is_consistent() by { every_category_fits(self, path, path.size) }

  whole = Span { floor: @tally.floor(), ceiling: @tally.ceiling() }
  var place = Place { category: self, bounds: whole }
  for depth, name in path {
    invariant identical(place.category, @at(path, depth))
    invariant place.bounds.floor == @least_at(path, depth)
    invariant place.bounds.ceiling == @most_at(path, depth)

    proof every_category_fits(self, path, depth)
    parent = place.category
    if parent.children.by_name.get(name) is some(child) {
      bounds = parent.tally.share(place.bounds, child.tally)
      place = Place { category: child, bounds }
    } else {
      bounds = if parent.tally.is_closed {
        Span { floor: 0, ceiling: 0 }
      } else {
        parent.tally.share(place.bounds, blank.tally)
      }

      place = Place { category: blank, bounds }
    }
  }

  place
}

// Returns the sum of the children's least amounts, given the category's own least amount.
pub fn Category.explained(self, least: Amount) -> i128 {
  proved require @tally.floor() <= least <= @tally.ceiling()
  claim result == @children.by_name.values().sum(child => @least_of(child, least))
  claim 0 <= result <= least

  proof sum_of_leasts(self, @children.by_name.values(), least)
  if not @tally.is_closed or least == @tally.beneath { return @tally.beneath }

  // The slack is how far the children can fall below their ceilings between them, so no one child
  // can fall further. That holds none of them above its floor if two have no limit.
  slack = @tally.ceiling_sum - least
  if slack >= no_limit { return @tally.beneath }

  // A child that's wider than the slack is held above its floor by the difference.
  proof excess_is_bounded(@children.by_name.values(), Int(slack))
  @tally.beneath + @children.excess(Int(slack))
}
