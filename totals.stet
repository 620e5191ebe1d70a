// A map over nested categories, where a total may be stated at any level. It tracks how much of
// each total is still unexplained, and deduces the amounts that are forced.
//
// A path is a list of names from the top down, such as ["Wales", "Cardiff"]. The empty path is the
// whole map.

pub module

part lines, proofs/totals

// A claim says nothing about a call that doesn't return, so these rule such calls out. But a proof
// can't rely on them, so `amount`, `remainder` and `unexplained` repeat them as claims. Otherwise
// each claim that calls one of the three would only be proved on the assumption that it returns.
must not panic
must terminate

import ./answer
import ./category { Category, Change }
import ./feasibility
import ./proposal { Proposal }
import ./quoting
import ./range
import ./refusal
import ./world

pub type Amount = range.Amount
pub type Range = range.Range

pub type Answer = answer.Answer
pub type Reason = refusal.Reason
pub type Refusal = refusal.Refusal

pub type Totals { root: Category }

pub fn Totals.new() -> Totals {
  claim every path: List<Text> { result.has_nothing_at(path) } by {
    category.blank_is_blank_throughout(path, path.size)
  }

  Totals { root: category.blank }
}

// States a category's exact total, in place of any figure that it had.
pub fn Totals.state(edit self, path: [Text], amount: Int) fails Refusal {
  claim succeeds or identical(self, old self)
  claim if amount < 0 {
    fails refusal and refusal.category == path and refusal.reason is :negative
  } else if fails refusal {
    (old self).has_to_refuse(path, Range.exactly(amount), refusal)
  } else {
    @has_taken(old self, path, Range.exactly(amount))
  }

  // A report that arrives twice is never turned away.
  claim if amount >= 0 and (old self).figure_at(path) == Range.exactly(amount) { succeeds }

  // A figure is never turned away as impossible if it could be the true amount.
  claim if (old self).could_be(path, amount) {
    succeeds or fails Refusal { reason: :closed_to(_) | :too_large, .. }
  } by {
    world.could_be_is_allowed(old @root, path, amount)
  }

  @state_range(path, amount, amount)
}

// States that a category's total is within a range, which includes both ends. Leave the greatest
// out for "at least 500". It replaces any figure that the category had.
pub fn Totals.state_range(edit self, path: [Text], least: Int, greatest: Int? = none)
    fails Refusal {
  claim succeeds or identical(self, old self)
  claim if range.between(least, greatest) fails reason {
    fails refusal and refusal.category == path and refusal.reason == reason
  }

  claim if range.between(least, greatest) returns figure {
    if fails refusal {
      (old self).has_to_refuse(path, figure, refusal)
    } else {
      @has_taken(old self, path, figure)
    }
  }

  // A range is never turned away as impossible if it has an amount that could be the true one.
  claim every amount: Int {
    if range.between(least, greatest) returns figure
        and figure.has(amount)
        and (old self).could_be(path, amount) {
      succeeds or fails Refusal { reason: :closed_to(_) | :too_large, .. }
    }
  } by {
    world.could_be_is_allowed(old @root, path, amount)
    if range.between(least, greatest) returns figure {
      proposal.overlap_fits(old @root, path, figure, amount)
    }
  }

  // A figure can always be widened.
  claim if (old self).figure_at(path) is some(narrower) and 0 <= least <= narrower.least {
    if greatest is none
        or (greatest is some(end) and narrower.greatest is some(was) and was <= end) {
      succeeds
    }
  } by {
    category.listed_can_list(old @root, path, path.size)
  }

  figure = range.between(least, greatest) catch reason { fail Refusal { category: path, reason } }
  @change(path, :set_figure(figure))
}

// States that a category's total rounds to a value, to the nearest unit, with halves going up. It's
// kept as a range, and replaces any figure that the category had.
pub fn Totals.state_rounded(edit self, path: [Text], value: Int, unit: Int) fails Refusal {
  claim succeeds or identical(self, old self)
  claim if range.rounded(value, unit) fails reason {
    fails refusal and refusal.category == path and refusal.reason == reason
  }

  claim if range.rounded(value, unit) returns figure {
    if fails refusal {
      (old self).has_to_refuse(path, figure, refusal)
    } else {
      @has_taken(old self, path, figure)
    }
  }

  figure = range.rounded(value, unit) catch reason { fail Refusal { category: path, reason } }
  @change(path, :set_figure(figure))
}

// Takes back a category's figure and returns it, or returns none if it had none. The category stays
// listed, so its amount becomes unknown and not zero.
pub fn Totals.withdraw(edit self, path: [Text]) -> ignorable Range? {
  claim result == (old self).figure_at(path) and @figure_at(path) is none
  claim @keeps_figures(old self, except: path) and @keeps_marks(old self, except: none)
  claim every other: List<Text> { @lists(other) == (old self).lists(other) } by {
    category.unlisted_is_blank(old @root, other, path)
  }

  figure = try @figure(path)
  proof category.listed_can_list(@root, path, path.size)
  proof proposal.widening_fits(@root, path, :set_figure(none))
  @root.apply(path, :set_figure(none))
  figure
}

// Lists a category without giving it a figure. Stating or closing one lists it too.
pub fn Totals.list(edit self, path: [Text]) fails Refusal {
  claim succeeds or identical(self, old self)
  claim @keeps_figures(old self, except: none) and @keeps_marks(old self, except: none)
  claim if succeeds { @also_lists(old self, path) }
  claim succeeds == (old self).propose(path, :list).is_acceptable()
  claim if fails refusal { (old self).propose(path, :list).is_explained_by(refusal) }

  // A name alone can't contradict a figure.
  claim succeeds or fails Refusal { reason: :closed_to(_), .. }

  @change(path, :list)
}

// Says that all of a category's children are listed, so that it holds exactly their sum. If it has
// none, that's zero.
pub fn Totals.close(edit self, path: [Text]) fails Refusal {
  claim if succeeds { @is_marked(path) } else { identical(self, old self) }
  claim @keeps_figures(old self, except: none) and @keeps_marks(old self, except: path)
  claim if succeeds { @also_lists(old self, path) }
  claim succeeds == (old self).propose(path, :set_closed(true)).is_acceptable()
  claim if fails refusal {
    (old self).propose(path, :set_closed(true)).is_explained_by(refusal)
  }

  @change(path, :set_closed(true))
}

// Undoes `close`. It does nothing to a category that isn't closed.
pub fn Totals.reopen(edit self, path: [Text]) {
  claim not @is_marked(path)
  claim @keeps_figures(old self, except: none) and @keeps_marks(old self, except: path)
  claim every other: List<Text> { @lists(other) == (old self).lists(other) } by {
    category.unlisted_is_blank(old @root, other, path)
  }

  proof category.listed_can_list(@root, path, path.size)
  proof proposal.widening_fits(@root, path, :set_closed(false))
  if @is_closed(path) { @root.apply(path, :set_closed(false)) }
}

// Unlists a category and all that's beneath it, with their figures. A closed parent stays closed,
// so its other children then have to make up its total. The empty path clears the map.
pub fn Totals.remove(edit self, path: [Text]) fails Refusal {
  claim succeeds or identical(self, old self)
  claim if path.last() is some(name) and (old self).lists(path) {
    succeeds == (old self).propose(path[..path.size - 1], :remove_child(name)).is_acceptable()
  } else {
    succeeds
  }

  claim if fails refusal {
    path.last() is some(name)
      and (old self).propose(path[..path.size - 1], :remove_child(name)).is_explained_by(refusal)
  }

  // Only a closed parent can keep a category from being removed.
  claim if fails {
    path.size > 0 and (old self).is_marked(path[..path.size - 1])
  }

  // Nothing is left at the path or beneath it, and nothing changes anywhere else.
  claim every other: List<Text> {
    if succeeds and path.is_prefix_of(other) { @has_nothing_at(other) }
  } by {
    category.unlisted_is_blank(old @root, path, other)
    category.blank_is_blank_throughout(other, other.size)
  }

  claim every other: List<Text> { path.is_prefix_of(other) or @is_same_at(old self, other) }

  name = path.last() else {
    @root = category.blank
    return
  }

  proof category.unlisted_is_blank(@root, path[..path.size - 1], path)
  proof category.listed_can_list(@root, path[..path.size - 1], path.size - 1)
  if @is_listed(path) { @change(path[..path.size - 1], :remove_child(name)) }
}

// Gives a category a new name under the same parent, and returns whether that replaced another. If
// the parent lists the name already, that category is removed, unless a closed total needs it.
pub fn Totals.rename(edit self, path: [Text], new_name: Str) -> ignorable Bool fails Refusal {
  spec new_path = renamed(path, new_name)
  claim (succeeds and new_path != path) or identical(self, old self)
  claim if succeeds { result == (new_path != path and (old self).lists(new_path)) }
  claim if path.is_empty() {
    fails refusal and refusal.category == path and refusal.reason is :no_name
  } else if not (old self).lists(path) {
    fails refusal and refusal.category == path and refusal.reason is :not_listed
  } else if new_path == path or not (old self).lists(new_path) {
    succeeds
  } else {
    // Names don't bear on what's possible, so it's enough to judge the replaced category's loss.
    loss = (old self).propose(path[..path.size - 1], :remove_child(new_name))
    succeeds == loss.is_acceptable()
      and if fails refusal {
        loss.is_explained_by(refusal) and (old self).is_marked(path[..path.size - 1])
      }
  }

  // The new path has just what the old one had, and so nothing of a category that was replaced.
  // Unless there was one, it has the same amounts, labels and remainders too.
  claim every other: List<Text> {
    if succeeds and path.is_prefix_of(other) {
      moved = new_path + other[path.size..]
      @is_same_as(moved, old self, other) and (result or @answers_as(moved, old self, other))
    }
  }

  // Nothing is left under the old name.
  claim every other: List<Text> {
    if succeeds and new_path != path and path.is_prefix_of(other) { @has_nothing_at(other) }
  }

  // Nothing changes anywhere else, and only a replacement can change an answer there.
  claim every other: List<Text> {
    if succeeds and not path.is_prefix_of(other) and not new_path.is_prefix_of(other) {
      @is_same_at(old self, other) and (result or @answers_as(other, old self, other))
    }
  }

  name = path.last() else fail Refusal { category: [], reason: :no_name }
  parent = path[..path.size - 1]
  if not @lists_child(parent, name) { fail Refusal { category: path, reason: :not_listed } }
  if name == new_name { return false }

  replaces = @lists_child(parent, new_name)
  if replaces { @remove(parent + [new_name]) }
  @rename_child(parent, name, new_name)
  replaces
}

// It's `is_listed(parent + [name])`, without the time that it takes to copy the path.
fn Totals.lists_child(self, parent: [Text], name: Str) -> Bool {
  claim result == @lists(parent + [name])

  @root.find(parent)?.children.by_name.has(name) else false
}

// Gives a child a name that its parent doesn't list.
fn Totals.rename_child(edit self, parent: [Text], name: Text, new_name: Text) {
  spec path = parent + [name]
  spec new_path = parent + [new_name]
  spec change = Change.rename_child(name, new_name)
  proved require @lists(path) and not @lists(new_path)
  claim every other: List<Text> {
    if path.is_prefix_of(other) {
      moved = new_path + other[path.size..]
      @is_same_as(moved, old self, other)
        and @answers_as(moved, old self, other)
        and @has_nothing_at(other)
    }
  } by {
    if path.is_prefix_of(other) {
      rest = other[path.size..]
      category.unlisted_is_blank(old @root, new_path, new_path + rest)
      swap_moves_answers(old self, self, parent, change, other)
      swap_moves_answers(old self, self, parent, change, new_path + rest)
    }
  }

  claim every other: List<Text> {
    path.is_prefix_of(other)
      or new_path.is_prefix_of(other)
      or (@is_same_at(old self, other) and @answers_as(other, old self, other))
  } by {
    swap_moves_answers(old self, self, parent, change, other)
  }

  proof category.unlisted_is_blank(@root, parent, path)
  proof category.listed_can_list(@root, parent, parent.size)
  proof proposal.widening_fits(@root, parent, change)
  @root.apply(parent, :rename_child(name, new_name))
}

fn Totals.change(edit self, path: [Text], change: Change) fails Refusal {
  proved require change is not :rename_child(_, _)

  spec before = (old @root).at(path, path.size).tally
  spec after = (old @root).at(path, path.size).tally_after(change)
  claim if (old @root).can_list(path, path.size)
      and after.floor() <= before.floor()
      and before.ceiling() <= after.ceiling() {
    succeeds
  } by {
    proposal.widening_fits(old @root, path, change)
  }

  feasibility.check(@root, path, change)
  @root.apply(path, change)
}

// Returns a category's figure as it was stated, however the others narrow its amount.
pub fn Totals.figure(self, path: [Text]) -> Range? {
  claim result == @figure_at(path)

  @root.find(path)?.tally.figure
}

// Returns the least and the greatest possible amount at any path, whether or not it's listed.
pub fn Totals.amount(self, path: [Text]) -> Answer {
  claim never panics
  claim terminates

  // The true amount is never outside the bounds, and could be anything within them.
  claim every amount: Int {
    @could_be(path, amount) == (result.least() <= amount <= (result.greatest() else amount))
  } by {
    world.could_be_is_allowed(@root, path, amount)
  }

  // That's also so for a caller who matches on the answer, and doesn't use `least` or `greatest`.
  claim every amount: Int {
    @could_be(path, amount) == match result {
      :stated(only) | :deduced(only) => amount == only
      :bounded(least, greatest) => least <= amount <= (greatest else amount)
    }
  }

  // There's no greatest just when the amount could be more than an Int holds.
  claim (result.greatest() is none) == @could_be(path, Int.max_value() + 1)

  // The figures are never impossible, so there's always something within the bounds.
  claim @could_be(path, result.least())

  claim result.least() == @least(path)

  // It's called stated just when its figure is exact, and otherwise deduced just when its bounds
  // meet.
  claim if @figure_at(path) is some(figure) and figure.greatest == figure.least {
    result == :stated(figure.least)
  } else {
    result is not :stated(_) and (result is :deduced(_)) == (result.greatest() == result.least())
  }

  answer.answer_for(@root.locate(path))
}

// Returns the bounds of what's left of a category's amount after the least that each listed child
// can hold, for any path. It has no greatest if the amount has none.
pub fn Totals.remainder(self, path: [Text]) -> Range {
  claim never panics
  claim terminates
  claim result.least == @amount(path).least() - @explained(path)
  claim if @amount(path).greatest() is some(greatest) {
    result.greatest is some(most) and most == greatest - @explained(path)
  } else {
    result.greatest is none
  }

  proof category.children_hold_at_least(@root, path)
  answer.remainder_for(@root.locate(path))
}

// Returns how much of a category's amount is left after the least that each child can hold, or none
// if that amount is only bounded. An amount that's deduced for a child counts as explained.
pub fn Totals.unexplained(self, path: [Text]) -> Amount? {
  claim never panics
  claim terminates
  claim (result is none) == (@amount(path) is :bounded(_, _))
  claim if result is some(remainder) { remainder == @least(path) - @explained(path) }

  proof category.children_hold_at_least(@root, path)
  place = @root.locate(path)
  if answer.is_only_bounded(place) { none } else { answer.remainder_for(place).least }
}

// Returns the names of a category's listed children, sorted by their bytes.
pub fn Totals.children(self, path: [Text]) -> List<Text> {
  // It has each listed child once, in order, and nothing else.
  claim every name: Text { result.has(name) == @lists(path + [name]) }
  claim every i in 1..result.size { result[i - 1] < result[i] }

  var names = @root.locate(path).category.children.by_name.keys()
  names.sort()
  names
}

// The empty path is always listed.
pub fn Totals.is_listed(self, path: [Text]) -> Bool {
  claim result == @lists(path)

  @root.find(path) is not none
}

pub fn Totals.is_closed(self, path: [Text]) -> Bool {
  claim result == @is_marked(path)

  @root.find(path)?.tally.is_closed else false
}

// The claims above are written in these terms.

// The figure that's stated at a path.
pub spec fn Totals.figure_at(self, path: [Text]) -> Range? {
  @root.at(path, path.size).tally.figure
}

// Whether there's a way to give every category an amount that agrees with all the figures and
// closed marks, and that has this amount at this path.
pub spec fn Totals.could_be(self, path: [Text], amount: Int) -> Bool {
  world.could_be(@root, path, amount)
}

// An edit that's yet to be made. proposal.stet says when one is acceptable.
spec fn Totals.propose(self, path: [Text], change: Change) -> Proposal {
  Proposal { root: @root, path, change }
}

// Whether a figure was possible, and is all that has changed apart from the listing of its path.
spec fn Totals.has_taken(self, before: Totals, path: [Text], figure: Range) -> Bool {
  before.propose(path, :set_figure(figure)).is_acceptable()
    and @figure_at(path) == figure
    and @keeps_figures(before, except: path)
    and @keeps_marks(before, except: none)
    and @also_lists(before, path)
}

// Whether a figure isn't possible, for just the reason that a refusal gives.
spec fn Totals.has_to_refuse(self, path: [Text], figure: Range, given: Refusal) -> Bool {
  proposed = @propose(path, :set_figure(figure))
  not proposed.is_acceptable() and proposed.is_explained_by(given)
}

// The least amount that `amount` gives for a path.
pub spec fn Totals.least(self, path: [Text]) -> Int { @root.least_at(path, path.size) }

// The sum of the least amounts of the listed children.
pub spec fn Totals.explained(self, path: [Text]) -> Int {
  @root.at(path, path.size).children.by_name.keys().sum(name => @least(path + [name]))
}

// Whether the category at a path is marked as closed.
pub spec fn Totals.is_marked(self, path: [Text]) -> Bool {
  @root.at(path, path.size).tally.is_closed
}

// Whether the category at a path is listed.
pub spec fn Totals.lists(self, path: [Text]) -> Bool { @root.lists(path, path.size) }

// Whether a path has no figure and no closed mark, and isn't listed unless it's the empty one.
pub spec fn Totals.has_nothing_at(self, path: [Text]) -> Bool {
  @figure_at(path) is none and not @is_marked(path) and @lists(path) == (path.size == 0)
}

pub spec fn Totals.keeps_figures(self, before: Totals, except: [Text]?) -> Bool {
  every path: List<Text> { except == path or @figure_at(path) == before.figure_at(path) }
}

pub spec fn Totals.keeps_marks(self, before: Totals, except: [Text]?) -> Bool {
  every path: List<Text> { except == path or @is_marked(path) == before.is_marked(path) }
}

// Whether just this path and its ancestors have been added to what was listed.
pub spec fn Totals.also_lists(self, before: Totals, path: [Text]) -> Bool {
  every other: List<Text> {
    @lists(other) == (before.lists(other) or other.is_prefix_of(path))
  }
}

pub spec fn Totals.is_same_at(self, before: Totals, path: [Text]) -> Bool {
  @is_same_as(path, before, path)
}

// Whether a path has the figure, the closed mark and the listing that another one had.
pub spec fn Totals.is_same_as(self, path: [Text], before: Totals, old_path: [Text]) -> Bool {
  @figure_at(path) == before.figure_at(old_path)
    and @is_marked(path) == before.is_marked(old_path)
    and @lists(path) == before.lists(old_path)
}

// Whether a path has the amount, the label and the remainder that another one had.
pub spec fn Totals.answers_as(self, path: [Text], before: Totals, old_path: [Text]) -> Bool {
  @figure_at(path) == before.figure_at(old_path)
    and @least(path) == before.least(old_path)
    and @root.most_at(path, path.size) == before.root.most_at(old_path, old_path.size)
    and @explained(path) == before.explained(old_path)
}

// `rename` claims that amounts, labels and remainders are kept, but says so by `answers_as`, which
// can't make these calls itself, since a claim's paths may be longer than a program's. This proves
// that it means the same. README.md's promise rests on it, so it stays though nothing calls it.
pub proof fn answers_are_equal(after: Totals, path: [Text], before: Totals, old_path: [Text]) {
  require after.answers_as(path, before, old_path)
  claim after.amount(path) == before.amount(old_path)
  claim after.remainder(path) == before.remainder(old_path)
  claim after.unexplained(path) == before.unexplained(old_path)
}

// A path with another name at its end. The empty path has no name to change.
pub spec fn renamed(path: [Text], name: Text) -> List<Text> {
  if path.size == 0 { [] } else { path[..path.size - 1] + [name] }
}
