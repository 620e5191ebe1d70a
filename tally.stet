// The arithmetic of one category: what it and the figures beneath it say about its amount, and what
// the rest of the map leaves room for.

import ./range { Amount }

// Stands for every amount that's more than an Int holds. No figure is that large, so nothing needs
// to tell them apart, and a sum of ceilings can't grow with the depth of the tree.
pub const no_limit = i128(Int.max_value()) + 1

// The least and the most that something can hold. A ceiling of `no_limit` or more is no limit.
pub data Span { floor: i128, ceiling: i128 }

// This holds the ceilings of more children than a category can have.
type Capacity = i128 where 0 <= it <= no_limit * no_limit

// All that matters about a category and its descendants, seen from outside it.
pub data Tally {
  stated: Amount? = none,
  is_closed: Bool = false,
  // The sum of the children's floors.
  beneath: Amount = 0,
  // The sum of their ceilings.
  capacity: Capacity = 0,
  loose_children: Size = 0,
}

// The least that the category can hold, going only by itself and its descendants.
pub fn Tally.floor(self) -> Amount { @stated else @beneath }

// The most that it can hold, or `no_limit`.
pub fn Tally.ceiling(self) -> i128 {
  if @stated is some(total) { total } else { min(@inside().ceiling, no_limit) }
}

// What can lie beneath the category, whatever its own figure says.
pub fn Tally.inside(self) -> Span {
  Span { floor: @beneath, ceiling: if @is_closed { @capacity } else { no_limit } }
}

// What can lie beneath it, apart from one of its children.
pub fn Tally.beside(self, child: Tally) -> Span {
  Span {
    floor: @beneath - child.floor(),
    ceiling: if @is_closed { @capacity - child.ceiling() } else { no_limit },
  }
}

// Whether more than the children's floors can go beneath the category: in a loose child, or in one
// that isn't listed.
pub fn Tally.has_outlet(self) -> Bool { not @is_closed or @loose_children > 0 }

// Going only by itself and its descendants, a loose category can hold its floor or anything more,
// and any other holds exactly its floor. Figures are exact, so there's nothing in between.
pub fn Tally.is_loose(self) -> Bool { @stated is none and @has_outlet() }

// What the category adds to its parent's count of loose children.
pub fn Tally.loose_count(self) -> Size {
  if @is_loose() { 1 } else { 0 }
}

// What limits a category from outside.
pub type Limit =
  // Nothing does, apart from the size of an Int.
  | unlimited
  // The total that's stated this many levels below the root.
  | total(Size)
  // The closed category this many levels below the root, which doesn't list the next on the path.
  | closed(Size)

// What the rest of the map allows a category to hold. That's anything up to `most`, unless the
// category is the only outlet for a total, and then it has to hold exactly that much.
pub data Room { most: Amount, is_exact: Bool, limit: Limit }

pub const whole_room = Room { most: Int.max_value(), is_exact: false, limit: :unlimited }

// Returns the room that a category's children share. A stated total replaces all that's above it.
pub fn Room.inside(self, tally: Tally, depth: Size) -> Room {
  total = tally.stated else return self
  Room { most: total, is_exact: true, limit: :total(depth) }
}

// Returns a listed child's part of the room that the children share.
pub fn Room.for_child(self, parent: Tally, child: Tally) -> Room {
  proved require child.floor() <= parent.beneath <= @most

  Room {
    most: @most - (parent.beneath - child.floor()),
    is_exact: @is_exact and parent.is_closed and parent.loose_children == child.loose_count(),
    limit: @limit,
  }
}

// Returns the part of the room that's left for a child that isn't listed.
pub fn Room.for_unlisted(self, parent: Tally, depth: Size) -> Room {
  proved require parent.beneath <= @most

  if parent.is_closed {
    return Room { most: 0, is_exact: false, limit: :closed(depth) }
  }

  Room { most: @most - parent.beneath, is_exact: false, limit: @limit }
}

// The rest of this file is only for claims.

// Whether the limit comes from an ancestor of the category at this depth, if it comes from any.
pub spec fn Limit.is_above(self, depth: Int) -> Bool {
  match self {
    :unlimited => true
    :total(level) | :closed(level) => level < depth
  }
}

// The amounts beneath the category are within its total, and can add up to it.
pub spec fn Tally.is_consistent(self) -> Bool {
  if @stated is some(total) { @beneath == total or (@beneath < total and @has_outlet()) }
}

pub spec fn Tally.allows(self, amount: Int) -> Bool {
  amount == @floor() or (amount > @floor() and @is_loose())
}

// A Room as proofs see it, with arithmetic that can't overflow.
pub spec data Space { most: Int, is_exact: Bool, is_limited: Bool }

pub spec fn Room.space(self) -> Space {
  Space { most: @most, is_exact: @is_exact, is_limited: @limit is not :unlimited }
}

pub spec fn Space.allows(self, amount: Int) -> Bool {
  if @is_exact { amount == @most } else { amount >= 0 and (amount <= @most or not @is_limited) }
}

// Whether a category with this tally can hold some amount that the space allows.
pub spec fn Space.admits(self, tally: Tally) -> Bool {
  tally.floor() == @most or (tally.floor() < @most and (tally.is_loose() or not @is_exact))
}

// The least that a category with this tally can hold here.
pub spec fn Space.least(self, tally: Tally) -> Int {
  if @is_exact { @most } else { tally.floor() }
}

// Returns the space for a child, which has no tally if it isn't listed.
pub spec fn Space.below(self, parent: Tally, child: Tally?) -> Space {
  spare = (if parent.stated is some(total) { total } else { @most }) - parent.beneath
  is_limited = @is_limited or parent.stated is not none
  listed = child else return Space {
    most: if parent.is_closed { 0 } else { spare },
    is_exact: false,
    is_limited: is_limited or parent.is_closed,
  }

  is_only_outlet = parent.is_closed and parent.loose_children == listed.loose_count()
  Space {
    most: spare + listed.floor(),
    is_exact: is_only_outlet and (@is_exact or parent.stated is not none),
    is_limited,
  }
}
