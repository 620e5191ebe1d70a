// A model that keeps only the facts that it was told, and answers each question by trying every
// amount. agreement.tests compares the package with it.

import totals { Answer, Range, Reason, Refusal }
import ./steps { Step }

pub type Outcome = accepted | replaced | refused(Refusal)

// Stands for every amount that's more than the figures on five leaves could add up to.
const huge = 21

// A set of amounts has a bit for each.
const any_amount: u64 = (1 << (huge + 1)) - 1

fn only(amount: Int) -> u64 { u64(1) << amount }

fn sums(left: u64, right: u64) -> u64 {
  var all: u64 = 0
  for amount in 0..=huge {
    if (left & only(amount)) != 0 { all |= right << amount }
  }

  if all > any_amount { (all & any_amount) | only(huge) } else { all }
}

fn members(amounts: u64) -> List<Int> {
  List.filled_by(huge + 1, amount => amount).filter(amount => (amounts & only(amount)) != 0)
}

fn amounts_where(is_member: fn(Int) -> Bool) -> u64 {
  var all: u64 = 0
  for amount in 0..=huge {
    if is_member(amount) { all |= only(amount) }
  }

  all
}

// A figure is the set of amounts that it allows.
pub data Facts { figure: u64? = none, is_closed: Bool = false }

// The model counts in units, so that a search of a few amounts can check figures of any size.
pub type Model { pub readonly listed: Map<List<Text>, Facts>, unit: Int }

pub fn Model.new(unit: Int) -> Model {
  Model { listed: Map.of_pairs([(List<Text>(), Facts {})]), unit }
}

fn is_within(path: [Text], top: [Text]) -> Bool { path.first_items(top.size) == top }

pub fn Model.facts(self, path: [Text]) -> Facts { @listed.get(path) else Facts {} }

pub fn Model.children(self, parent: [Text]) -> List<List<Text>> {
  @listed.keys().filter(path => path.size == parent.size + 1 and is_within(path, parent))
}

// Returns the amounts that a category could hold, going by the facts at it and beneath it, if the
// amount at `probe` has to be one of `allowed`.
fn Model.amounts(self, path: [Text], probe: [Text], allowed: u64) -> u64 {
  facts = @facts(path)
  var amounts = if facts.is_closed { only(0) } else { any_amount }
  for child, _ in @listed {
    if child.size == path.size + 1 and is_within(child, path) {
      amounts = sums(amounts, @amounts(child, probe, allowed))
    }
  }

  if facts.figure is some(figure) { amounts &= figure }
  if path == probe { amounts & allowed } else { amounts }
}

fn Model.is_possible(self, path: [Text]) -> Bool { @amounts(path, path, any_amount) != 0 }

// Says how far an impossible figure is from anything that the category could hold without it.
fn Model.misfit(self, path: [Text]) -> Reason {
  figure = @facts(path).figure else panic("only a figure can be impossible")
  var model = self
  model.listed[path].figure = none
  possible = members(model.amounts(path, path, any_amount))
  allowed = members(figure)
  gaps = possible.flat_map(amount => allowed.map(target => amount - target))
  gap = gaps.min_by(gap => gap.abs()) else panic("a child is impossible")
  if gap > 0 { :exceeded(gap * @unit) } else { :short(-gap * @unit) }
}

// Returns the ends of some amounts, with no greatest if it's more than an Int holds.
fn Model.range(self, amounts: [Int]) -> Range {
  least = amounts.first() else panic("the model only keeps possible facts")
  greatest = amounts[amounts.size - 1]
  Range {
    least: least * @unit,
    greatest: if greatest == huge { none } else { greatest.checked_mul(@unit) },
  }
}

pub fn Model.figure(self, path: [Text]) -> Range? { @range(members(try @facts(path).figure)) }

fn Model.list(edit self, path: [Text]) fails Refusal {
  for size in 1..=path.size {
    if @listed.has(path[..size]) { continue }
    if @facts(path[..size - 1]).is_closed {
      fail Refusal { category: path[..size - 1], reason: :closed_to(path[size - 1]) }
    }

    @listed[path[..size]] = Facts {}
  }
}

pub fn Model.answer(self, path: [Text]) -> Answer {
  if members(@facts(path).figure else any_amount) is [amount] { return :stated(amount * @unit) }

  var model = self
  model.list(path) catch _ { return :deduced(0) }
  var possible = List<Int>()
  for amount in 0..=huge {
    if model.amounts([], path, only(amount)) != 0 { possible.push(amount) }
  }

  bounds = @range(possible)
  if possible.size == 1 { :deduced(bounds.least) } else { :bounded(bounds.least, bounds.greatest) }
}

pub fn Model.remainder(self, path: [Text]) -> Range {
  answer = @answer(path)
  explained = @children(path).sum(child => @answer(child).least())
  Range {
    least: answer.least() - explained,
    greatest: answer.greatest().map(greatest => greatest - explained),
  }
}

// Takes a step, or else refuses it and names the deepest category that it would make impossible.
pub fn Model.take_step(edit self, step: Step) -> Outcome {
  var next = self
  next.record(step) catch refusal { return :refused(refusal) }
  broken = next.listed.keys().filter(path => not next.is_possible(path))
  if broken.max_by(path => path.size) is some(deepest) {
    return :refused(Refusal { category: deepest, reason: next.misfit(deepest) })
  }

  if members(next.amounts([], [], any_amount))[0] > Int.max_value() / @unit {
    return :refused(Refusal { category: [], reason: :too_large })
  }

  // A rename only lowers the number of categories by replacing one.
  has_replaced = step.action is :rename(_) and next.listed.size < @listed.size
  self = next
  if has_replaced { :replaced } else { :accepted }
}

fn Model.rename(edit self, path: [Text], name: Text) fails Refusal {
  if path.is_empty() { fail Refusal { category: [], reason: :no_name } }
  if not @listed.has(path) { fail Refusal { category: path, reason: :not_listed } }

  new_path = path[..path.size - 1] + [name]
  moved = @listed.filter((other, _) => is_within(other, path))
  @listed.retain((other, _) => not is_within(other, path) and not is_within(other, new_path))
  for other, facts in moved { @listed[new_path + other[path.size..]] = facts }
}

fn Model.state(edit self, path: [Text], figure: u64) fails Refusal {
  @list(path)
  @listed[path].figure = figure
}

fn Model.record(edit self, step: Step) fails Refusal {
  path = step.path
  match step.action {
    :state(figure) => {
      if figure < 0 { fail Refusal { category: path, reason: :negative } }
      @state(path, only(figure))
    }
    :state_range(least, greatest) => {
      end = greatest else huge
      if least < 0 or end < 0 { fail Refusal { category: path, reason: :negative } }
      if least > end {
        fail Refusal { category: path, reason: :least_above_greatest }
      }

      @state(path, amounts_where(amount => least <= amount <= end))
    }
    :state_rounded(value, unit) => {
      if value < 0 { fail Refusal { category: path, reason: :negative } }
      if unit < 1 { fail Refusal { category: path, reason: :unit_below_one } }
      figure = amounts_where(amount => (2 * amount + unit) / (2 * unit) * unit == value)
      if figure == 0 { fail Refusal { category: path, reason: :not_a_multiple } }
      @state(path, figure)
    }
    :withdraw => if edit @listed.get(path) is some(facts) { facts.figure = none }
    :list => @list(path)
    :close => {
      @list(path)
      @listed[path].is_closed = true
    }
    :reopen => if edit @listed.get(path) is some(facts) { facts.is_closed = false }
    :remove if path.is_empty() => self = Model.new(@unit)
    :remove => @listed.retain((other, _) => not is_within(other, path))
    :rename(name) => @rename(path, name)
  }
}
