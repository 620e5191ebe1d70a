// Compares the package with a model that keeps only the facts that it was told, and answers each
// question by trying every amount.

import random
import totals { Answer, Range, Reason, Refusal, Totals }

// There are few paths and figures, so that steps often meet.
const few_paths: List<List<Text>> = [
  [],
  ["a"],
  ["b"],
  ["c"],
  ["a", "x"],
  ["a", "y"],
  ["b", "x"],
  ["a", "x", "p"],
  ["a", "x", "q"],
]

type Pick = Int where 0 <= it <= 8
type Figure = Int where -1 <= it <= 4

// A value of 4 could be rounded from 5, which is more than a figure may be here.
type Rounded = Int where -1 <= it <= 3

type Action =
  | state(Figure)
  | state_range(Figure, Figure?)
  | state_rounded(Rounded, Figure)
  | withdraw
  | list
  | close
  | reopen
  | remove
  | rename(Text)

// Renaming could take a tree past five leaves, so it's tried on paths of its own, further down.
type KeepsNames = Action where it is not :rename(_)

data Step { action: Action, path: List<Text> }

type Outcome = accepted | replaced | refused(Refusal)

// Stands for every amount that's more than the figures on five leaves could add up to.
const huge = 21

// A set of amounts has a bit for each.
const any_amount: u64 = (1 << (huge + 1)) - 1

fn only(amount: Int) -> u64 { u64(1) << amount }

fn sums(left: u64, right: u64) -> u64 {
  var all: u64 = 0
  for amount in 0..=huge {
    if (left & only(amount)) != 0 { all |= right << amount }
  }

  if all > any_amount { (all & any_amount) | only(huge) } else { all }
}

fn members(amounts: u64) -> List<Int> {
  List.filled_by(huge + 1, amount => amount).filter(amount => (amounts & only(amount)) != 0)
}

fn amounts_where(is_member: fn(Int) -> Bool) -> u64 {
  var all: u64 = 0
  for amount in 0..=huge {
    if is_member(amount) { all |= only(amount) }
  }

  all
}

// A figure is the set of amounts that it allows.
type Facts { figure: u64? = none, is_closed: Bool = false }

// The model counts in units, so that a search of a few amounts can check figures of any size.
type Model { listed: Map<List<Text>, Facts>, unit: Int }

fn Model.new(unit: Int) -> Model {
  Model { listed: Map.of_pairs([(List<Text>(), Facts {})]), unit }
}

fn is_within(path: [Text], top: [Text]) -> Bool { path.first_items(top.size) == top }

fn Model.facts(self, path: [Text]) -> Facts { @listed.get(path) else Facts {} }

fn Model.children(self, parent: [Text]) -> List<List<Text>> {
  @listed.keys().filter(path => path.size == parent.size + 1 and is_within(path, parent))
}

// Returns the amounts that a category could hold, going by the facts at it and beneath it, if the
// amount at `probe` has to be one of `allowed`.
fn Model.amounts(self, path: [Text], probe: [Text], allowed: u64) -> u64 {
  facts = @facts(path)
  var amounts = if facts.is_closed { only(0) } else { any_amount }
  for child, _ in @listed {
    if child.size == path.size + 1 and is_within(child, path) {
      amounts = sums(amounts, @amounts(child, probe, allowed))
    }
  }

  if facts.figure is some(figure) { amounts &= figure }
  if path == probe { amounts & allowed } else { amounts }
}

fn Model.is_possible(self, path: [Text]) -> Bool { @amounts(path, path, any_amount) != 0 }

// Says how far an impossible figure is from anything that the category could hold without it.
fn Model.misfit(self, path: [Text]) -> Reason {
  figure = @facts(path).figure else panic("only a figure can be impossible")
  var model = self
  model.listed[path].figure = none
  possible = members(model.amounts(path, path, any_amount))
  allowed = members(figure)
  gaps = possible.flat_map(amount => allowed.map(target => amount - target))
  gap = gaps.min_by(gap => gap.abs()) else panic("a child is impossible")
  if gap > 0 { :exceeded(gap * @unit) } else { :short(-gap * @unit) }
}

// Returns the ends of some amounts, with no greatest if it's more than an Int holds.
fn Model.range(self, amounts: [Int]) -> Range {
  least = amounts.first() else panic("the model only keeps possible facts")
  greatest = amounts[amounts.size - 1]
  Range {
    least: least * @unit,
    greatest: if greatest == huge { none } else { greatest.checked_mul(@unit) },
  }
}

fn Model.figure(self, path: [Text]) -> Range? { @range(members(try @facts(path).figure)) }

fn Model.list(edit self, path: [Text]) fails Refusal {
  for size in 1..=path.size {
    if @listed.has(path[..size]) { continue }
    if @facts(path[..size - 1]).is_closed {
      fail Refusal { category: path[..size - 1], reason: :closed_to(path[size - 1]) }
    }

    @listed[path[..size]] = Facts {}
  }
}

fn Model.answer(self, path: [Text]) -> Answer {
  if members(@facts(path).figure else any_amount) is [amount] { return :stated(amount * @unit) }

  var model = self
  model.list(path) catch _ { return :deduced(0) }
  var possible = List<Int>()
  for amount in 0..=huge {
    if model.amounts([], path, only(amount)) != 0 { possible.push(amount) }
  }

  bounds = @range(possible)
  if possible.size == 1 { :deduced(bounds.least) } else { :bounded(bounds.least, bounds.greatest) }
}

fn Model.remainder(self, path: [Text]) -> Range {
  answer = @answer(path)
  explained = @children(path).sum(child => @answer(child).least())
  Range {
    least: answer.least() - explained,
    greatest: answer.greatest().map(greatest => greatest - explained),
  }
}

// Takes a step, or else refuses it and names the deepest category that it would make impossible.
fn Model.take_step(edit self, step: Step) -> Outcome {
  var next = self
  next.record(step) catch refusal { return :refused(refusal) }
  broken = next.listed.keys().filter(path => not next.is_possible(path))
  if broken.max_by(path => path.size) is some(deepest) {
    return :refused(Refusal { category: deepest, reason: next.misfit(deepest) })
  }

  if members(next.amounts([], [], any_amount))[0] > Int.max_value() / @unit {
    return :refused(Refusal { category: [], reason: :too_large })
  }

  // A rename only lowers the number of categories by replacing one.
  has_replaced = step.action is :rename(_) and next.listed.size < @listed.size
  self = next
  if has_replaced { :replaced } else { :accepted }
}

fn Model.rename(edit self, path: [Text], name: Text) fails Refusal {
  if path.is_empty() { fail Refusal { category: [], reason: :no_name } }
  if not @listed.has(path) { fail Refusal { category: path, reason: :not_listed } }

  new_path = path[..path.size - 1] + [name]
  moved = @listed.filter((other, _) => is_within(other, path))
  @listed.retain((other, _) => not is_within(other, path) and not is_within(other, new_path))
  for other, facts in moved { @listed[new_path + other[path.size..]] = facts }
}

fn Model.state(edit self, path: [Text], figure: u64) fails Refusal {
  @list(path)
  @listed[path].figure = figure
}

fn Model.record(edit self, step: Step) fails Refusal {
  path = step.path
  match step.action {
    :state(figure) => {
      if figure < 0 { fail Refusal { category: path, reason: :negative } }
      @state(path, only(figure))
    }
    :state_range(least, greatest) => {
      end = greatest else huge
      if least < 0 or end < 0 { fail Refusal { category: path, reason: :negative } }
      if least > end {
        fail Refusal { category: path, reason: :least_above_greatest }
      }

      @state(path, amounts_where(amount => least <= amount <= end))
    }
    :state_rounded(value, unit) => {
      if value < 0 { fail Refusal { category: path, reason: :negative } }
      if unit < 1 { fail Refusal { category: path, reason: :unit_below_one } }
      figure = amounts_where(amount => (2 * amount + unit) / (2 * unit) * unit == value)
      if figure == 0 { fail Refusal { category: path, reason: :not_a_multiple } }
      @state(path, figure)
    }
    :withdraw => if edit @listed.get(path) is some(facts) { facts.figure = none }
    :list => @list(path)
    :close => {
      @list(path)
      @listed[path].is_closed = true
    }
    :reopen => if edit @listed.get(path) is some(facts) { facts.is_closed = false }
    :remove if path.is_empty() => self = Model.new(@unit)
    :remove => @listed.retain((other, _) => not is_within(other, path))
    :rename(name) => @rename(path, name)
  }
}

fn take_step(edit totals: Totals, step: Step, unit: Int) -> Outcome fails Refusal {
  match step.action {
    :state(figure) => totals.state(step.path, figure * unit)
    :state_range(least, greatest) =>
      totals.state_range(step.path, least * unit, greatest.map(end => end * unit))
    // Rounding doesn't scale, so only tests that count in ones take this step.
    :state_rounded(value, nearest) => totals.state_rounded(step.path, value, nearest)
    :withdraw => _ = totals.withdraw(step.path)
    :list => totals.list(step.path)
    :close => totals.close(step.path)
    :reopen => totals.reopen(step.path)
    :remove => totals.remove(step.path)
    :rename(name) => if totals.rename(step.path, name) { return :replaced }
  }

  :accepted
}

fn outcome_of(edit totals: Totals, step: Step, unit: Int) -> Outcome {
  take_step(edit totals, step, unit) catch refusal { :refused(refusal) }
}

// Takes each step in both, and then reads all of these paths from both.
fn compare(steps: [Step], paths: [List<Text>], unit: Int = 1) {
  var totals = Totals.new(), model = Model.new(unit)
  for step in steps {
    expect outcome_of(edit totals, step, unit) == model.take_step(step)

    for path in paths {
      answer = model.answer(path)
      remainder = model.remainder(path)
      expect totals.amount(path) == answer
      expect totals.remainder(path) == remainder
      expect totals.unexplained(path)
        == if answer is :bounded(_, _) { none } else { remainder.least }
      expect totals.figure(path) == model.figure(path)
      expect totals.is_listed(path) == model.listed.has(path)
      expect totals.is_closed(path) == model.facts(path).is_closed
      expect totals.children(path) == model.children(path).map(child => child[path.size]).sorted()
    }
  }
}

test "it agrees with a search of every amount" (steps: List<(KeepsNames, Pick)>) {
  compare(steps.map(((action, pick)) => Step { action, path: few_paths[pick] }), few_paths)
}

// Generated steps seldom close a category that has unknown children, so these list some first.
// The first of the paths is the empty one, which they never remove.
fn random_steps(edit rng: random.Rng, paths: [List<Text>]) -> List<Step> {
  var steps = List<Step>()
  for path in paths {
    if rng.below(3) > 0 { steps.push(Step { action: :list, path }) }
  }

  for _ in 0..25 {
    pick = rng.below(paths.size)
    action: Action = match rng.below(10) {
      0..=3 => :state(rng.below(5))
      4..=6 => :close
      7 => :withdraw
      8 => :reopen
      else => :remove
    }

    steps.push(Step { action, path: paths[if action is :remove { max(pick, 1) } else { pick }] })
  }

  steps
}

test "it agrees on trees with many closed categories" {
  var rng = random.new(each(0..100))
  compare(random_steps(edit rng, few_paths), few_paths)
}

// Seven divides the largest Int, so seven of the second unit fit exactly, and eight don't.
test "it agrees on large figures, and on which of them are too large" {
  unit = each(1_000_003, Int.max_value() / 7, Int.max_value() / 4)
  var rng = random.new(each(100..130))
  compare(random_steps(edit rng, few_paths), few_paths, unit)
}

// Returns the paths of a tree with at most five leaves. Each branch grows from an earlier path, and
// there are only two names, so that a name recurs at other depths and on other branches.
fn random_paths(edit rng: random.Rng) -> List<List<Text>> {
  var paths: List<List<Text>> = [[]]
  for _ in 0..5 {
    var path = copy paths[rng.below(paths.size)]
    for _ in 0..=rng.below(4) {
      path.push(if rng.below(2) == 0 { "a" } else { "b" })
      paths.push_unique(path)
    }
  }

  paths
}

test "it agrees on deep trees of many shapes" {
  var rng = random.new(each(0..40))
  paths = random_paths(edit rng)
  compare(random_steps(edit rng, paths), paths, unit: 10_007)
}

// The seeds above never change. `stet test --for` gives this one new ones.
test "it agrees on a tree from any seed" (seed: Int) {
  var rng = random.new(seed)
  paths = random_paths(edit rng)
  compare(random_steps(edit rng, paths), paths)
}

// Widens most of the exact figures into ranges.
fn with_ranges(edit rng: random.Rng, steps: [Step]) -> List<Step> {
  steps.map(step => {
    :state(figure) = step.action else return step
    least = rng.below(figure + 1)
    action: Action = match rng.below(6) {
      0 => :state(figure)
      1 => :state_range(least, none)
      else => :state_range(least, figure)
    }

    Step { ..step, action }
  })
}

// Sums of the larger units pass the limit of an Int.
test "it agrees on ranges of any size" {
  unit = each(1, Int.max_value() / 7, Int.max_value() / 4)
  var rng = random.new(each(200..250))
  steps = random_steps(edit rng, few_paths)
  compare(with_ranges(edit rng, steps), few_paths, unit)
}

test "it agrees on ranges in a tree from any seed" (seed: Int) {
  var rng = random.new(seed)
  paths = random_paths(edit rng)
  steps = random_steps(edit rng, paths)
  compare(with_ranges(edit rng, steps), paths)
}

// A shape has the names at each level of a tree. Siblings have the same paths beneath them, so
// renaming one to another never leads outside the tree.
type Shape = List<List<Text>>

const shapes: List<Shape> = [
  [["a", "b"], ["a", "b"]],
  [["a"], ["a", "A", "", "b"]],
  [["a"], ["a", "b"], ["b"], ["a", "b"]],
]

// Returns the paths of a shape, and a fifth leaf beside it.
fn paths_of(shape: Shape) -> List<List<Text>> {
  var paths: List<List<Text>> = [[]]
  for depth, names in shape {
    parents = paths.filter(path => path.size == depth)
    paths.append(parents.flat_map(parent => names.map(name => parent + [name])))
  }

  paths.push(["z"])
  paths
}

// Puts a rename after some of the steps. It may be of the whole map, but not of the fifth leaf.
fn with_renames(edit rng: random.Rng, steps: [Step], shape: Shape) -> List<Step> {
  paths = paths_of(shape)
  var all = List<Step>()
  for step in steps {
    all.push(step)
    if rng.below(3) > 0 { continue }
    path = paths[rng.below(paths.size - 1)]
    names = shape[max(path.size - 1, 0)]
    all.push(Step { action: :rename(names[rng.below(names.size)]), path })
  }

  all
}

fn compare_renames(seed: Int, unit: Int) {
  var rng = random.new(seed)
  shape = shapes[rng.below(shapes.size)]
  paths = paths_of(shape)
  var steps = random_steps(edit rng, paths)
  if rng.below(2) == 0 { steps = with_ranges(edit rng, steps) }
  compare(with_renames(edit rng, steps, shape), paths, unit)
}

test "it agrees on renames among other edits" {
  compare_renames(seed: each(300..400), unit: each(1, Int.max_value() / 7))
}

test "it agrees on renames from any seed" (seed: Int) { compare_renames(seed, unit: 1) }

// Random steps seldom replace a category that a closed total needs.
test "it agrees on which replacements leave a closed total short" {
  figures: List<Action> = [:list, :state(0), :state(2), :state_range(1, 3)]
  paths: List<List<Text>> = [[], ["a"], ["a", "x"], ["a", "y"]]
  var steps = List<Step>()
  for path in paths { steps.push(Step { action: each(figures), path }) }
  for path in paths[..2] { steps.push(Step { action: :close, path }) }
  steps.push(Step { action: :rename("y"), path: ["a", "x"] })
  compare(steps, paths)
}
