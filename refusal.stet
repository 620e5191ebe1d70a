// Decides whether an edit leaves the figures possible, and if not, says where and why.

import ./tally { Room, Tally }

pub type Reason =
  // The amount is below zero.
  | negative
  // The amounts beneath the category would exceed its total by this much.
  | exceeded(Int)
  // The figures would add up to more than an Int can hold.
  | too_large

// An edit that was refused, and so changed nothing. The category is the one whose rule would have
// been broken, which may be above the one that was edited.
pub data Refusal { category: List<Text>, reason: Reason }

Refusal is Shown {
  fn text(self) -> Text {
    name = if @category.is_empty() { "the whole map" } else { @category.join(" > ") }
    match @reason {
      :negative => "{name}: an amount can't be negative"
      :exceeded(excess) => "{name}: the amounts beneath it would exceed its total by {excess}"
      :too_large => "{name}: the figures would add up to more than {Int.max_value()}"
    }
  }
}

// Fails unless the category at this path can have this tally, given the room that it has.
pub fn check(path: [Text], tally: Tally, room: Room) fails Refusal {
  if tally.beneath > tally.floor() {
    fail Refusal { category: path, reason: :exceeded(tally.beneath - tally.floor()) }
  }

  if tally.floor() > room.most {
    fail match room.limit {
      :unlimited => Refusal { category: [], reason: :too_large }
      :total(depth) => Refusal {
        category: path[..depth],
        reason: :exceeded(tally.floor() - room.most),
      }
    }
  }
}
