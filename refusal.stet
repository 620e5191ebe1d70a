// Why an edit was refused, and how that's printed.

import ./quoting { has_hidden, quoted }

pub type Reason =
  // The amount, the rounded value or an end of the range is below zero.
  | negative
  // The range's ends are the wrong way round.
  | least_above_greatest
  // The unit of a rounded figure is zero or negative.
  | unit_below_one
  // Nothing rounds to the value, since it isn't a multiple of its unit.
  | not_a_multiple
  // The amounts beneath the category would exceed its figure's greatest by this much.
  | exceeded(Int)
  // The category would be closed, with amounts beneath it that fall this far short of its figure's
  // least.
  | short(Int)
  // The category is closed, and doesn't list a child of this name.
  | closed_to(Text)
  // The least that the figures could add up to would be more than an Int can hold.
  | too_large
  // The category can't be renamed, since it isn't listed.
  | not_listed
  // The whole map can't be renamed, since it has no name.
  | no_name

// An edit that was refused, and so changed nothing. The category is the one whose rule would have
// been broken, which may be above the one that was edited.
pub data Refusal { category: List<Text>, reason: Reason }

Refusal is Shown {
  fn text(self) -> Text {
    name = if @category.is_empty() { whole_map } else { @category.map(printed).join(" > ") }
    match @reason {
      :negative => "{name}: an amount can't be negative"
      :least_above_greatest => "{name}: a range's least can't be above its greatest"
      :unit_below_one => "{name}: a rounded figure's unit can't be below 1"
      :not_a_multiple => "{name}: a rounded figure has to be a multiple of its unit"
      :exceeded(excess) => "{name}: the amounts beneath it would exceed its total by {excess}"
      :short(shortfall) =>
        "{name}: the amounts beneath it would fall {shortfall} short of its total"
      :closed_to(child) => "{name}: it's closed, and doesn't list {printed(child)}"
      :too_large => "{name}: the figures would add up to more than {Int.max_value()}"
      :not_listed => "{name}: it isn't listed"
      :no_name => "{name}: it has no name"
    }
  }
}

const whole_map = "the whole map"

// Puts a name in quotes if it could be missed, or be taken for another part of a refusal.
fn printed(name: Text) -> Text {
  is_plain = name != whole_map
    and not name.is_empty()
    and not name.starts_with(" ")
    and not name.ends_with(" ")
    and not has_hidden(name)
    and not name.bytes.any(byte => byte is '>' | ':' | '"')
  if is_plain { name } else { quoted(name) }
}
