// Compares the package with a model that keeps only the facts that it was told, and answers each
// question by trying every amount.

import random
import totals { Answer, Reason, Refusal, Totals }

// There are few paths and figures, so that steps often meet.
const paths: List<List<Text>> = [
  [],
  ["a"],
  ["b"],
  ["c"],
  ["a", "x"],
  ["a", "y"],
  ["b", "x"],
  ["a", "x", "p"],
  ["a", "x", "q"],
]

type Pick = Int where 0 <= it <= 8
type Figure = Int where -1 <= it <= 4

type Step =
  | state(Pick, Figure)
  | withdraw(Pick)
  | list(Pick)
  | close(Pick)
  | reopen(Pick)
  | remove(Pick)

// Stands for every amount that's more than the figures on the five leaves could add up to.
const huge = 21

// A set of amounts has a bit for each.
const any_amount: u64 = (1 << (huge + 1)) - 1

fn only(amount: Int) -> u64 { u64(1) << amount }

fn sums(left: u64, right: u64) -> u64 {
  var all: u64 = 0
  for amount in 0..=huge {
    if (left & only(amount)) != 0 { all |= right << amount }
  }

  if all > any_amount { (all & any_amount) | only(huge) } else { all }
}

fn members(amounts: u64) -> List<Int> {
  List.filled_by(huge + 1, amount => amount).filter(amount => (amounts & only(amount)) != 0)
}

type Facts { figure: Int? = none, is_closed: Bool = false }
type Model { listed: Map<List<Text>, Facts> }

fn Model.new() -> Model { Model { listed: Map.of_pairs([(List<Text>(), Facts {})]) } }

fn is_within(path: [Text], top: [Text]) -> Bool { path.first_items(top.size) == top }

fn Model.facts(self, path: [Text]) -> Facts { @listed.get(path) else Facts {} }

fn Model.children(self, parent: [Text]) -> List<List<Text>> {
  @listed.keys().filter(path => path.size == parent.size + 1 and is_within(path, parent))
}

// Returns the amounts that a category could hold, going by the facts at it and beneath it, if the
// amount at `probe` has to be one of `allowed`.
fn Model.amounts(self, path: [Text], probe: [Text], allowed: u64) -> u64 {
  facts = @facts(path)
  var amounts = if facts.is_closed { only(0) } else { any_amount }
  for child, _ in @listed {
    if child.size == path.size + 1 and is_within(child, path) {
      amounts = sums(amounts, @amounts(child, probe, allowed))
    }
  }

  if facts.figure is some(figure) { amounts &= only(figure) }
  if path == probe { amounts & allowed } else { amounts }
}

fn Model.is_possible(self, path: [Text]) -> Bool { @amounts(path, path, any_amount) != 0 }

// Says how far an impossible figure is from anything that the category could hold without it.
fn Model.misfit(self, path: [Text]) -> Reason {
  figure = @facts(path).figure else panic("only a figure can be impossible")
  var model = self
  model.listed[path].figure = none
  possible = members(model.amounts(path, path, any_amount))
  nearest = possible.min_by(amount => (amount - figure).abs()) else panic("a child is impossible")
  if nearest > figure { :exceeded(nearest - figure) } else { :short(figure - nearest) }
}

fn Model.list(edit self, path: [Text]) fails Refusal {
  for size in 1..=path.size {
    if @listed.has(path[..size]) { continue }
    if @facts(path[..size - 1]).is_closed {
      fail Refusal { category: path[..size - 1], reason: :closed_to(path[size - 1]) }
    }

    @listed[path[..size]] = Facts {}
  }
}

fn Model.answer(self, path: [Text]) -> Answer {
  if @facts(path).figure is some(figure) { return :stated(figure) }

  var model = self
  model.list(path) catch _ { return :deduced(0) }
  var possible = List<Int>()
  for amount in 0..=huge {
    if model.amounts([], path, only(amount)) != 0 { possible.push(amount) }
  }

  match possible {
    [] => panic("the model only keeps possible facts")
    [amount] => :deduced(amount)
    [least, .., greatest] => :bounded(least, if greatest == huge { none } else { greatest })
  }
}

fn Model.unexplained(self, path: [Text]) -> Int? {
  answer = @answer(path)
  if answer is :bounded(_, _) { return none }
  answer.least() - @children(path).sum(child => @answer(child).least())
}

// Takes a step, or else refuses it and names the deepest category that it would make impossible.
fn Model.take_step(edit self, step: Step) -> Refusal? {
  var next = self
  next.record(step) catch refusal { return refusal }
  broken = next.listed.keys().filter(path => not next.is_possible(path))
  if broken.max_by(path => path.size) is some(deepest) {
    return Refusal { category: deepest, reason: next.misfit(deepest) }
  }

  self = next
  none
}

fn Model.record(edit self, step: Step) fails Refusal {
  match step {
    :state(pick, figure) => {
      if figure < 0 { fail Refusal { category: paths[pick], reason: :negative } }
      @list(paths[pick])
      @listed[paths[pick]].figure = figure
    }
    :withdraw(pick) => if edit @listed.get(paths[pick]) is some(facts) { facts.figure = none }
    :list(pick) => @list(paths[pick])
    :close(pick) => {
      @list(paths[pick])
      @listed[paths[pick]].is_closed = true
    }
    :reopen(pick) => if edit @listed.get(paths[pick]) is some(facts) { facts.is_closed = false }
    :remove(0) => self = Model.new()
    :remove(pick) => @listed.retain((path, _) => not is_within(path, paths[pick]))
  }
}

fn take_step(edit totals: Totals, step: Step) fails Refusal {
  match step {
    :state(pick, figure) => totals.state(paths[pick], figure)
    :withdraw(pick) => _ = totals.withdraw(paths[pick])
    :list(pick) => totals.list(paths[pick])
    :close(pick) => totals.close(paths[pick])
    :reopen(pick) => totals.reopen(paths[pick])
    :remove(pick) => totals.remove(paths[pick])
  }
}

fn refusal_of(edit totals: Totals, step: Step) -> Refusal? {
  take_step(edit totals, step) catch refusal { return refusal }
  none
}

fn compare(steps: [Step]) {
  var totals = Totals.new(), model = Model.new()
  for step in steps {
    expect refusal_of(edit totals, step) == model.take_step(step)

    for path in paths {
      expect totals.amount(path) == model.answer(path)
      expect totals.unexplained(path) == model.unexplained(path)
      expect totals.is_listed(path) == model.listed.has(path)
      expect totals.is_closed(path) == model.facts(path).is_closed
      expect totals.children(path) == model.children(path).map(child => child[path.size]).sorted()
    }
  }
}

test "it agrees with a search of every amount" (steps: List<Step>) { compare(steps) }

// Generated steps seldom close a category that has unknown children, so these runs list some first.
test "it agrees on trees with many closed categories" {
  var rng = random.new(each(0..100)), steps = List<Step>()
  for pick in 0..paths.size {
    if rng.below(3) > 0 { steps.push(:list(pick)) }
  }

  for _ in 0..25 {
    pick = rng.below(paths.size)
    steps.push(match rng.below(10) {
      0..=3 => :state(pick, rng.below(5))
      4..=6 => :close(pick)
      7 => :withdraw(pick)
      8 => :reopen(pick)
      else => :remove(max(pick, 1))
    })
  }

  compare(steps)
}
