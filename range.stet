// A range of amounts, which is what a figure says of its category.

import ./refusal { Reason }

pub type Amount = Int where it >= 0

// Both ends are included. With no greatest, it has every amount from its least up.
pub data Range { least: Amount, greatest: Amount? } where least <= (greatest else least)

pub fn Range.exactly(amount: Amount) -> Range { Range { least: amount, greatest: amount } }

pub fn Range.is_exact(self) -> Bool { @greatest == @least }

Range is Shown {
  fn text(self) -> Text {
    greatest = @greatest else return "{@least} or more"
    if @is_exact() { "{@least}" } else { "{@least} to {greatest}" }
  }
}

// Returns the range with these ends, or says what's wrong with them.
pub fn between(least: Int, greatest: Int?) -> Range fails Reason {
  claim if least < 0 or (greatest is some(end) and end < 0) {
    fails :negative
  } else if greatest is some(end) and least > end {
    fails :least_above_greatest
  } else {
    succeeds and result.least == least and result.greatest == greatest
  }

  if least < 0 { fail :negative }
  end = greatest else return Range { least, greatest: none }
  if end < 0 { fail :negative }
  if least > end { fail :least_above_greatest }
  Range { least, greatest: end }
}

pub spec fn Range.has(self, amount: Int) -> Bool {
  @least <= amount and if @greatest is some(greatest) { amount <= greatest }
}
