// What the map says about the amount at a path.

import ./category { Place }
import ./range { Amount, Range }
import ./tally { Span, no_limit }

pub type Answer =
  // Someone stated exactly this amount.
  | stated(Amount)
  // Nobody did, but the figures allow no other.
  | deduced(Amount)
  // The least and the greatest that it can be, which differ. There's no greatest if nothing limits
  // the category to what an Int holds.
  | bounded(Amount, Amount?)

pub fn Answer.least(self) -> Amount {
  match self {
    :stated(amount) | :deduced(amount) => amount
    :bounded(least, _) => least
  }
}

// Returns none if nothing limits the amount to what an Int holds.
pub fn Answer.greatest(self) -> Amount? {
  match self {
    :stated(amount) | :deduced(amount) => amount
    :bounded(_, greatest) => greatest
  }
}

Answer is Shown {
  fn text(self) -> Text {
    match self {
      :stated(amount) => "{amount} (stated)"
      :deduced(amount) => "{amount} (deduced)"
      :bounded(least, some(greatest)) => "{least} to {greatest} (bounded)"
      :bounded(least, none) => "{least} or more (bounded)"
    }
  }
}

// Labels the bounds of a category.
pub fn answer_for(place: Place) -> Answer {
  proved require place.is_consistent()

  if place.category.tally.figure is some(figure) and figure.is_exact() {
    return :stated(figure.least)
  }

  least = Int(place.bounds.floor)
  if is_only_bounded(place) {
    :bounded(least, Amount.of(place.bounds.ceiling))
  } else {
    :deduced(least)
  }
}

// Whether a category's bounds are apart. Those of an exact figure never are.
pub fn is_only_bounded(place: Place) -> Bool { place.bounds.floor < place.bounds.ceiling }

// Returns the bounds of a category, each less the least that its children can hold.
pub fn remainder_for(place: Place) -> Range {
  proved require place.is_consistent()

  subtract(place.bounds, place.category.explained(Int(place.bounds.floor)))
}

// This is a function of its own because an importer's `claim never panics` can rely on a
// `proved require`, but not on the claims of `explained`.
fn subtract(bounds: Span, explained: i128) -> Range {
  proved require 0 <= explained <= bounds.floor <= bounds.ceiling and bounds.floor < no_limit

  least = Int(bounds.floor - explained)
  if bounds.ceiling >= no_limit { return Range { least, greatest: none } }
  Range { least, greatest: Int(bounds.ceiling - explained) }
}
