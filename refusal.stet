// Decides whether an edit leaves the figures possible, and if not, says where and why.

import json
import ./range { Amount }
import ./tally { Room, Tally }

pub type Reason =
  // The amount is below zero.
  | negative
  // The amounts beneath the category would exceed its total by this much.
  | exceeded(Int)
  // The category would be closed, with amounts beneath it that fall this far short of its total.
  | short(Int)
  // The category is closed, and doesn't list a child of this name.
  | closed_to(Text)
  // The figures would add up to more than an Int can hold.
  | too_large

// An edit that was refused, and so changed nothing. The category is the one whose rule would have
// been broken, which may be above the one that was edited.
pub data Refusal { category: List<Text>, reason: Reason }

Refusal is Shown {
  fn text(self) -> Text {
    name = if @category.is_empty() { whole_map } else { @category.map(printed).join(" > ") }
    match @reason {
      :negative => "{name}: an amount can't be negative"
      :exceeded(excess) => "{name}: the amounts beneath it would exceed its total by {excess}"
      :short(shortfall) =>
        "{name}: the amounts beneath it would fall {shortfall} short of its total"
      :closed_to(child) => "{name}: it's closed, and doesn't list {printed(child)}"
      :too_large => "{name}: the figures would add up to more than {Int.max_value()}"
    }
  }
}

const whole_map = "the whole map"

// Puts a name in quotes if it could be missed, or be taken for another part of a refusal.
fn printed(name: Text) -> Text {
  is_plain = name != whole_map
    and is_visible(name.chars.first())
    and is_visible(name.chars.last())
    and not name.has_controls()
    and not name.bytes.any(byte => byte is '>' | ':' | '"')
  if is_plain { name } else { json.quote(name) }
}

fn is_visible(end: Char?) -> Bool { end is some(char) and not "{char}".is_blank() }

// Fails unless the category at this path can have this tally, given the room that it has.
pub fn check(path: [Text], tally: Tally, room: Room) fails Refusal {
  proved require room.limit.is_above(path.size)

  floor = tally.floor()
  if misfit(tally.beneath, tally.has_outlet(), floor, is_exact: true) is some(reason) {
    fail Refusal { category: path, reason }
  }

  match room.limit {
    :unlimited => if floor > room.most { fail Refusal { category: [], reason: :too_large } }
    :total(depth) => if misfit(floor, tally.is_loose(), room.most, room.is_exact) is some(reason) {
      fail Refusal { category: path[..depth], reason }
    }
    :closed(depth) => fail Refusal { category: path[..depth], reason: :closed_to(path[depth]) }
  }
}

// Says why an amount can't stay within a target, or can't reach one that has to be met exactly.
fn misfit(amount: Amount, can_grow: Bool, target: Amount, is_exact: Bool) -> Reason? {
  if amount > target { return :exceeded(amount - target) }
  if amount < target and is_exact and not can_grow { return :short(target - amount) }
  none
}
