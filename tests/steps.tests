// The edits that the package and the model are both given, and the ways to draw them. The model can
// only search a tree of five leaves, so every tree here keeps within that.

import random

type Figure = Int where -1 <= it <= 4

// A value of 4 could be rounded from 5, which is more than a figure may be here.
type Rounded = Int where -1 <= it <= 3

pub type Action =
  | state(Figure)
  | state_range(Figure, Figure?)
  | state_rounded(Rounded, Figure)
  | withdraw
  | list
  | close
  | reopen
  | remove
  | rename(Text)

pub data Step { action: Action, path: List<Text> }

// There are few paths and figures, so that steps often meet.
pub const few_paths: List<List<Text>> = [
  [],
  ["a"],
  ["b"],
  ["c"],
  ["a", "x"],
  ["a", "y"],
  ["b", "x"],
  ["a", "x", "p"],
  ["a", "x", "q"],
]

// Returns the paths of a tree with at most five leaves. Each branch grows from an earlier path, and
// there are only two names, so that a name recurs at other depths and on other branches.
pub fn random_paths(edit rng: random.Rng) -> List<List<Text>> {
  var paths: List<List<Text>> = [[]]
  for _ in 0..5 {
    var path = copy paths[rng.below(paths.size)]
    for _ in 0..=rng.below(4) {
      path.push(if rng.below(2) == 0 { "a" } else { "b" })
      paths.push_unique(path)
    }
  }

  paths
}

// A shape has the names at each level of a tree. Siblings have the same paths beneath them, so
// renaming one to another never leads outside the tree.
pub type Shape = List<List<Text>>

pub const shapes: List<Shape> = [
  [["a", "b"], ["a", "b"]],
  [["a"], ["a", "A", "", "b"]],
  [["a"], ["a", "b"], ["b"], ["a", "b"]],
]

// Returns the paths of a shape, and a fifth leaf beside it.
pub fn paths_of(shape: Shape) -> List<List<Text>> {
  var paths: List<List<Text>> = [[]]
  for depth, names in shape {
    parents = paths.filter(path => path.size == depth)
    paths.append(parents.flat_map(parent => names.map(name => parent + [name])))
  }

  paths.push(["z"])
  paths
}

pub type Figures = exact | mostly_ranges

// Lists most of the paths, and then makes 25 edits among them. Without that listing, steps seldom
// close a category that has unknown children. If the paths are those of a shape, give it too, and a
// third of the steps are followed by a rename.
pub fn random_steps(
  edit rng: random.Rng,
  paths: [List<Text>],
  figures: Figures,
  renames_in: Shape? = none,
) -> List<Step> {
  var steps = List<Step>()
  for turn in 0..paths.size + 25 {
    if turn >= paths.size {
      steps.push(random_edit(edit rng, paths, figures))
    } else if rng.below(3) > 0 {
      steps.push(Step { action: :list, path: paths[turn] })
    } else {
      continue
    }

    if renames_in is some(shape) and rng.below(3) == 0 {
      steps.push(random_rename(edit rng, shape))
    }
  }

  steps
}

// The first of the paths is the empty one, which is never removed.
fn random_edit(edit rng: random.Rng, paths: [List<Text>], figures: Figures) -> Step {
  pick = rng.below(paths.size)
  action: Action = match rng.below(10) {
    0..=3 => random_figure(edit rng, figures)
    4..=6 => :close
    7 => :withdraw
    8 => :reopen
    else => :remove
  }

  Step { action, path: paths[if action is :remove { max(pick, 1) } else { pick }] }
}

fn random_figure(edit rng: random.Rng, figures: Figures) -> Action {
  amount = rng.below(5)
  if figures is :exact { return :state(amount) }

  least = rng.below(amount + 1)
  match rng.below(6) {
    0 => :state(amount)
    1 => :state_range(least, none)
    else => :state_range(least, amount)
  }
}

// It may be of the whole map, but not of the fifth leaf.
fn random_rename(edit rng: random.Rng, shape: Shape) -> Step {
  paths = paths_of(shape)
  path = paths[rng.below(paths.size - 1)]
  names = shape[max(path.size - 1, 0)]
  Step { action: :rename(names[rng.below(names.size)]), path }
}
