// A range of amounts, such as a figure or the bounds of a remainder.

import ./refusal { Reason }

pub type Amount = Int where it >= 0

// Both ends are included. With no greatest, it has every amount from its least up.
pub data Range { least: Amount, greatest: Amount? } where least <= (greatest else least)

pub fn Range.exactly(amount: Amount) -> Range { Range { least: amount, greatest: amount } }

pub fn Range.is_exact(self) -> Bool { @greatest == @least }

Range is Shown {
  fn text(self) -> Text {
    greatest = @greatest else return "{@least} or more"
    if @is_exact() { "{@least}" } else { "{@least} to {greatest}" }
  }
}

// Returns the range with these ends, or says what's wrong with them.
pub fn between(least: Int, greatest: Int?) -> Range fails Reason {
  claim if least < 0 or (greatest is some(end) and end < 0) {
    fails :negative
  } else if greatest is some(end) and least > end {
    fails :least_above_greatest
  } else {
    succeeds and result.least == least and result.greatest == greatest
  }

  if least < 0 { fail :negative }
  end = greatest else return Range { least, greatest: none }
  if end < 0 { fail :negative }
  if least > end { fail :least_above_greatest }
  Range { least, greatest: end }
}

// Returns the amounts that round to a value, with halves going up, or says what's wrong with it.
pub fn rounded(value: Int, unit: Int) -> Range fails Reason {
  claim if value < 0 {
    fails :negative
  } else if unit < 1 {
    fails :unit_below_one
  } else if value % unit != 0 {
    fails :not_a_multiple
  } else {
    succeeds
  }

  // It has the amounts from half a unit below the value to just under half a unit above it.
  claim if succeeds {
    result.greatest is not none
      and every amount: Amount { result.has(amount) == (-unit <= 2 * (amount - value) < unit) }
  }

  if value < 0 { fail :negative }
  if unit < 1 { fail :unit_below_one }
  if value % unit != 0 { fail :not_a_multiple }

  // A range is cut off where amounts end.
  Range {
    least: max(value - unit / 2, 0),
    greatest: value + min((unit - 1) / 2, Int.max_value() - value),
  }
}

pub spec fn Range.has(self, amount: Int) -> Bool {
  @least <= amount and if @greatest is some(greatest) { amount <= greatest }
}
