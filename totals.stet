// A map over nested categories, where a total may be stated at any level. It tracks how much of
// each total is still unexplained, and deduces the amounts that are forced.
//
// A path is a list of names from the top down, such as ["Wales", "Cardiff"]. The empty path is the
// whole map.

pub module

import ./answer
import ./category { Category, Change }
import ./refusal
import ./tally

pub type Amount = tally.Amount

pub type Answer = answer.Answer
pub type Reason = refusal.Reason
pub type Refusal = refusal.Refusal

pub type Totals { root: Category }

pub fn Totals.new() -> Totals { Totals { root: category.blank } }

// States a category's total, or corrects the one that was stated before.
pub fn Totals.state(edit self, path: [Text], amount: Int) fails Refusal {
  if amount < 0 { fail Refusal { category: path, reason: :negative } }
  @change(path, :set_figure(amount))
}

// Lists a category without giving it a figure. Stating or closing one lists it too.
pub fn Totals.list(edit self, path: [Text]) fails Refusal { @change(path, :list) }

// Says that all of a category's children are listed, so that it holds exactly their sum. If it has
// none, that's zero.
pub fn Totals.close(edit self, path: [Text]) fails Refusal { @change(path, :set_closed(true)) }

fn Totals.change(edit self, path: [Text], change: Change) fails Refusal {
  place = @root.locate(path)
  refusal.check(path, place.category.tally_after(change), place.room)
  @root.apply(path, change)
}

// Returns the least and the greatest possible amount at any path, whether or not it's listed.
pub fn Totals.amount(self, path: [Text]) -> Answer {
  place = @root.locate(path)
  answer.answer_for(place.category.tally, place.room)
}
