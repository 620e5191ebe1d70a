// The arithmetic of one category: what it and the figures beneath it say about its amount, and what
// that leaves for each of its children.

import ./range { Amount, Range }

// Stands for every amount that's more than an Int holds. No figure is that large, so nothing needs
// to tell them apart, and a sum of ceilings can't grow with the depth of the tree.
pub const no_limit = i128(Int.max_value()) + 1

// The least and the most that something can hold. A ceiling of `no_limit` or more is no limit.
pub data Span { floor: i128, ceiling: i128 }

// The most that a figure allows.
pub fn ceiling_of(figure: Range?) -> i128 {
  if figure?.greatest is some(greatest) { greatest } else { no_limit }
}

// This holds the ceilings of more children than a category can have.
type CeilingSum = i128 where 0 <= it <= no_limit * no_limit

// All that matters about a category and its descendants, seen from outside it.
pub data Tally {
  figure: Range? = none,
  is_closed: Bool = false,
  // The sum of the children's floors.
  beneath: Amount = 0,
  // The sum of their ceilings.
  ceiling_sum: CeilingSum = 0,
}

// The least that the category can hold, going only by itself and its descendants.
pub fn Tally.floor(self) -> Amount { max(@figure?.least else 0, @beneath) }

// The most that it can hold, or `no_limit`.
pub fn Tally.ceiling(self) -> i128 { min(ceiling_of(@figure), @inside().ceiling) }

// What can lie beneath the category, whatever its own figure says.
pub fn Tally.inside(self) -> Span {
  Span { floor: @beneath, ceiling: if @is_closed { @ceiling_sum } else { no_limit } }
}

// What can lie beneath it, apart from one of its children.
pub fn Tally.beside(self, child: Tally) -> Span {
  Span {
    floor: @beneath - child.floor(),
    ceiling: if @is_closed { @ceiling_sum - child.ceiling() } else { no_limit },
  }
}

pub fn Tally.has_limit(self) -> Bool { @ceiling() < no_limit }

// How far its ceiling is above its floor, even if that ceiling is `no_limit`.
pub fn Tally.width(self) -> i128 { @ceiling() - @floor() }

// Returns the bounds of a child, given those of the category itself. If those have no limit, then
// no figure above the child has a greatest, and its siblings take nothing from it.
pub fn Tally.share(self, bounds: Span, child: Tally) -> Span {
  proved require 0 <= bounds.floor <= bounds.ceiling <= no_limit

  others = @beside(child)
  most = if bounds.ceiling == no_limit { no_limit } else { bounds.ceiling - others.floor }
  Span {
    floor: max(child.floor(), bounds.floor - others.ceiling),
    ceiling: min(child.ceiling(), most),
  }
}

// The rest of this file is only for claims.

// The amounts beneath the category can add up to something that its figure allows.
pub spec fn Tally.is_consistent(self) -> Bool { @floor() <= @ceiling() }

// Whether an amount is between a floor and a ceiling.
pub spec fn is_between(amount: Int, floor: Int, ceiling: Int) -> Bool {
  floor <= amount and (amount <= ceiling or ceiling >= no_limit)
}

pub spec fn Tally.allows(self, amount: Int) -> Bool { is_between(amount, @floor(), @ceiling()) }
