// Gives the package and the model the same steps, and compares all that they say. Fixed seeds
// never change, so some tests take any seed, and `stet test --for` gives those new ones.

import random
import totals { Refusal, Totals }
import ./model { Model, Outcome }
import ./steps { Action, Figures, Step, few_paths, paths_of, random_paths, random_steps, shapes }

fn take_step(edit totals: Totals, step: Step, unit: Int) -> Outcome fails Refusal {
  match step.action {
    :state(figure) => totals.state(step.path, figure * unit)
    :state_range(least, greatest) =>
      totals.state_range(step.path, least * unit, greatest.map(end => end * unit))
    // Rounding doesn't scale, so only tests that count in ones take this step.
    :state_rounded(value, nearest) => totals.state_rounded(step.path, value, nearest)
    :withdraw => _ = totals.withdraw(step.path)
    :list => totals.list(step.path)
    :close => totals.close(step.path)
    :reopen => totals.reopen(step.path)
    :remove => totals.remove(step.path)
    :rename(name) => if totals.rename(step.path, name) { return :replaced }
  }

  :accepted
}

fn outcome_of(edit totals: Totals, step: Step, unit: Int) -> Outcome {
  take_step(edit totals, step, unit) catch refusal { :refused(refusal) }
}

// Takes each step in both, and then reads all of these paths from both.
fn compare(steps: [Step], paths: [List<Text>], unit: Int = 1) {
  var totals = Totals.new(), model = Model.new(unit)
  for step in steps {
    expect outcome_of(edit totals, step, unit) == model.take_step(step)

    for path in paths {
      answer = model.answer(path)
      remainder = model.remainder(path)
      expect totals.amount(path) == answer
      expect totals.remainder(path) == remainder
      expect totals.unexplained(path)
        == if answer is :bounded(_, _) { none } else { remainder.least }
      expect totals.figure(path) == model.figure(path)
      expect totals.is_listed(path) == model.listed.has(path)
      expect totals.is_closed(path) == model.facts(path).is_closed
      expect totals.children(path) == model.children(path).map(child => child[path.size]).sorted()
    }
  }
}

fn compare_on_few_paths(seed: Int, figures: Figures, unit: Int = 1) {
  var rng = random.new(seed)
  compare(random_steps(edit rng, few_paths, figures), few_paths, unit)
}

fn compare_on_random_tree(seed: Int, figures: Figures, unit: Int = 1) {
  var rng = random.new(seed)
  paths = random_paths(edit rng)
  compare(random_steps(edit rng, paths, figures), paths, unit)
}

// The seed picks the shape of the tree, and the kind of figures.
fn compare_with_renames(seed: Int, unit: Int = 1) {
  var rng = random.new(seed)
  shape = shapes[rng.below(shapes.size)]
  figures = Figures.all[rng.below(Figures.all.size)]
  paths = paths_of(shape)
  compare(random_steps(edit rng, paths, figures, renames_in: shape), paths, unit)
}

// A generated rename could take the tree past five leaves.
type KeepsNames = Action where it is not :rename(_)
type Pick = Int where 0 <= it <= 8

// Only these steps have rounded figures, and figures that make no sense.
test "it agrees with a search of every amount" (steps: List<(KeepsNames, Pick)>) {
  compare(steps.map(((action, pick)) => Step { action, path: few_paths[pick] }), few_paths)
}

test "it agrees on trees with many closed categories" {
  compare_on_few_paths(seed: each(0..100), figures: :exact)
}

// Seven divides the largest Int, so seven of the second unit fit exactly, and eight don't.
test "it agrees on large figures, and on which of them are too large" {
  unit = each(1_000_003, Int.max_value() / 7, Int.max_value() / 4)
  compare_on_few_paths(seed: each(100..130), figures: :exact, unit: unit)
}

// Sums of the larger units pass the limit of an Int.
test "it agrees on ranges of any size" {
  unit = each(1, Int.max_value() / 7, Int.max_value() / 4)
  compare_on_few_paths(seed: each(200..250), figures: :mostly_ranges, unit: unit)
}

test "it agrees on deep trees of many shapes" {
  compare_on_random_tree(seed: each(0..40), figures: :exact, unit: 10_007)
}

test "it agrees on a tree from any seed" (seed: Int) { compare_on_random_tree(seed, :exact) }

test "it agrees on ranges in a tree from any seed" (seed: Int) {
  compare_on_random_tree(seed, :mostly_ranges)
}

test "it agrees on renames among other edits" {
  compare_with_renames(seed: each(300..400), unit: each(1, Int.max_value() / 7))
}

test "it agrees on renames from any seed" (seed: Int) { compare_with_renames(seed) }

// Random steps seldom replace a category that a closed total needs.
test "it agrees on which replacements leave a closed total short" {
  figures: List<Action> = [:list, :state(0), :state(2), :state_range(1, 3)]
  paths: List<List<Text>> = [[], ["a"], ["a", "x"], ["a", "y"]]
  var steps = List<Step>()
  for path in paths { steps.push(Step { action: each(figures), path }) }
  for path in paths[..2] { steps.push(Step { action: :close, path }) }
  steps.push(Step { action: :rename("y"), path: ["a", "x"] })
  compare(steps, paths)
}
