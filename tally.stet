// The arithmetic of one category: what it and the figures beneath it say about its amount, and what
// the rest of the map leaves room for.

pub type Amount = Int where it >= 0

// All that matters about a category and its descendants, seen from outside it.
pub data Tally {
  stated: Amount? = none,
  // The sum of the children's floors.
  beneath: Amount = 0,
}

// The least that the category can hold, going only by itself and its descendants.
pub fn Tally.floor(self) -> Amount { @stated else @beneath }

// What limits a category from outside.
pub type Limit =
  // Nothing does, apart from the size of an Int.
  | unlimited
  // The total that's stated this many levels below the root.
  | total(Size)

// What the rest of the map allows a category to hold.
pub data Room { most: Amount, limit: Limit }

pub const whole_room = Room { most: Int.max_value(), limit: :unlimited }

// Returns the room that a category's children share. A stated total replaces all that's above it.
pub fn Room.inside(self, tally: Tally, depth: Size) -> Room {
  total = tally.stated else return self
  Room { most: total, limit: :total(depth) }
}

// Returns one child's part of the room that the children share.
pub fn Room.for_child(self, parent: Tally, child: Tally) -> Room {
  Room { most: @most - (parent.beneath - child.floor()), limit: @limit }
}
