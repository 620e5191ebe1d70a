// What the map says about the amount at a path.

import ./range { Amount }
import ./tally { Room, Tally }

pub type Answer =
  // Someone stated this amount.
  | stated(Amount)
  // Nobody did, but the other figures allow no other.
  | deduced(Amount)
  // The least and the greatest that it can be, which differ. With no total above the category,
  // there's no greatest.
  | bounded(Amount, Amount?)

pub fn Answer.least(self) -> Amount {
  match self {
    :stated(amount) | :deduced(amount) => amount
    :bounded(least, _) => least
  }
}

// Returns none if nothing limits the amount.
pub fn Answer.greatest(self) -> Amount? {
  match self {
    :stated(amount) | :deduced(amount) => amount
    :bounded(_, greatest) => greatest
  }
}

Answer is Shown {
  fn text(self) -> Text {
    match self {
      :stated(amount) => "{amount} (stated)"
      :deduced(amount) => "{amount} (deduced)"
      :bounded(least, some(greatest)) => "{least} to {greatest} (bounded)"
      :bounded(least, none) => "{least} or more (bounded)"
    }
  }
}

// Combines what's known from below a category with what's known from above it.
pub fn answer_for(tally: Tally, room: Room) -> Answer {
  if tally.stated is some(amount) { return :stated(amount) }
  least = tally.floor()
  if not tally.is_loose() { return :deduced(least) }
  if room.limit is :unlimited { return :bounded(least, none) }
  if room.is_exact or least == room.most { :deduced(room.most) } else { :bounded(least, room.most) }
}

// Returns what's left of a known amount after the least that each child can hold.
pub fn remainder_for(tally: Tally, room: Room) -> Amount? {
  proved require tally.is_consistent() and room.space().admits(tally)

  answer = answer_for(tally, room)
  if answer is :bounded(_, _) { return none }

  // The one loose child of a closed category is deduced to hold all that its siblings leave.
  if tally.is_closed and tally.loose_children == 1 { 0 } else { answer.least() - tally.beneath }
}
