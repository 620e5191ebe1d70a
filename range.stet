// A range of amounts, which is what a figure says of its category.

pub type Amount = Int where it >= 0

// Both ends are included. With no greatest, it has every amount from its least up.
pub data Range { least: Amount, greatest: Amount? } where least <= (greatest else least)

pub fn Range.exactly(amount: Amount) -> Range { Range { least: amount, greatest: amount } }

pub fn Range.is_exact(self) -> Bool { @greatest == @least }

Range is Shown {
  fn text(self) -> Text {
    greatest = @greatest else return "{@least} or more"
    if @is_exact() { "{@least}" } else { "{@least} to {greatest}" }
  }
}
