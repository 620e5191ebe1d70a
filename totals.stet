// A map over nested categories, where a total may be stated at any level. It tracks how much of
// each total is still unexplained, and deduces the amounts that are forced.
//
// A path is a list of names from the top down, such as ["Wales", "Cardiff"]. The empty path is the
// whole map.

pub module

import ./answer
import ./category { Category }
import ./refusal
import ./tally { Tally }

pub type Amount = tally.Amount

pub type Answer = answer.Answer
pub type Reason = refusal.Reason
pub type Refusal = refusal.Refusal

pub type Totals { root: Category }

pub fn Totals.new() -> Totals { Totals { root: category.blank } }

// States a category's total, or corrects the one that was stated before.
pub fn Totals.state(edit self, path: [Text], amount: Int) fails Refusal {
  if amount < 0 { fail Refusal { category: path, reason: :negative } }
  place = @root.locate(path)
  refusal.check(path, Tally { ..place.category.tally, stated: amount }, place.room)
  @root.state(path, amount)
}

// Returns the least and the greatest possible amount at any path, whether or not it's listed.
pub fn Totals.amount(self, path: [Text]) -> Answer {
  place = @root.locate(path)
  answer.answer_for(place.category.tally, place.room)
}
