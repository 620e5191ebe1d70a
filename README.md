# totals
A map over nested categories, for figures that arrive from the top down: a national total first, a few regions later and some towns never. It keeps each total's unexplained remainder, gives the least and greatest possible amount at any path, and deduces the amounts that are forced.

Add it to a Stet program with `stet add DIR local/totals`, where DIR is this folder.

```stet
import local/totals { Totals }

fn main() {
  var hives = Totals.new()
  hives.state([], 1000)  // The empty path is the whole map.
  hives.state(["North"], 400)
  hives.state(["South", "Bath"], 150)
  Console.print("{hives.amount(["South"])}")  // 150 to 600 (bounded)

  hives.close([])  // There are no other regions.
  Console.print("{hives.amount(["South"])}")  // 600 (deduced)
  if hives.unexplained(["South"]) is some(rest) { Console.print("{rest}") }  // 450

  hives.state(["North", "Ayr"], 410) catch refusal {
    Console.print("{refusal}")  // North: the amounts beneath it would exceed its total by 10
  }

  hives.withdraw(["North"])
  Console.print("{hives.amount(["South"])}")  // 150 to 1000 (bounded)
}
```
demo/main.stet is a longer program, which prints the whole tree as figures arrive.

## Calls
A path is a list of names from the top down. Names are compared exactly, and can hold any text. To read one from a line, write `line.split('/').filter(name => not name.is_empty()).map(name => copy name)`. The filter matters, since "" is a name like any other, and only `[]` is the whole map.

| Call | What it does |
|-|-|
| `state(path, amount)` | States a category's total, or corrects it. |
| `withdraw(path)` | Takes a figure back, and returns it. The category stays listed, with no figure. |
| `list(path)` | Lists a category that has no figure yet. `state` and `close` list one too, and all three list its ancestors. |
| `close(path)`, `reopen(path)` | Says that all of a category's children are listed, so that it's exactly their sum, or takes that back. |
| `remove(path)` | Unlists a category and all that's beneath it. Its parent stays closed if it was. The empty path clears the map. |
| `amount(path)` | Returns `:stated(n)`, `:deduced(n)` or `:bounded(least, greatest)`, for any path, listed or not. Each has `least()` and `greatest()`, which is none if nothing limits it. |
| `unexplained(path)` | Returns what's left of a stated or deduced amount after the least that each child can hold. It's none if the amount is only bounded. |
| `children(path)`, `is_listed(path)`, `is_closed(path)` | Say what's listed. Children are sorted. |

An open category may always have children that nobody has listed. A closed one with no children holds zero, so leave a town open if it has no subdivisions.

A call's average time depends on the length of its path and not on the size of the map, except that `children` sorts the names and `remove` frees what it removes. A million towns can be listed, read and stated in about a second.

## Refusals
`state`, `list`, `close` and `remove` can fail with a `Refusal`, which has the path of the `category` whose rule would be broken, and a `reason`. That category may be above the one that you edited. If several totals would be broken, it's the deepest.

| Reason | Meaning |
|-|-|
| `:exceeded(n)` | The amounts beneath it would exceed its total by n. |
| `:short(n)` | It would be closed, with amounts beneath it that fall n short of its total. |
| `:closed_to(name)` | It's closed, and doesn't list that child. Reopen it to add one, even with a figure of 0. |
| `:negative` | The amount is below zero. |
| `:too_large` | The whole map's figures would add up to more than an Int holds, which is 2^63 - 1. |

A refusal prints as one line, such as `Wales > "Age > 65": an amount can't be negative`. A name is only quoted if it could be misread.

Each edit has to leave the figures possible. To correct several that hold each other in place, such as a closed total and its parts, withdraw them and then state the new ones.

## What's proved
These hold for any paths and amounts, after any edits.

**Answers**
- The amounts beneath a category never exceed its total, and there's always a way to give every category an amount that agrees with all the figures and closed marks.
- The bounds are exact. No such way has an amount outside them, and every amount within them occurs in one. So an answer rests only on what the map holds now, and never on a figure that was withdrawn, corrected or removed.
- An amount is called stated just when it has a figure, and otherwise deduced just when its bounds meet.
- A remainder is the category's amount less its children's least amounts, and there is one unless the amount is only bounded.
- `is_listed` and `is_closed` say what the edits left. `children` has each listed child once, in order, and nothing else.

**Edits**
- A new map has no figures and no closed marks, and lists only the empty path.
- `state`, `withdraw`, `close` and `reopen` set or clear the figure or the closed mark that they name, and change no other. `list` changes none.
- `state`, `list` and `close` list their path and its ancestors, and nothing else. They unlist nothing, and `withdraw` and `reopen` don't change what's listed.
- `remove` leaves no figure, closed mark or listed category at its path or beneath it, except that the empty path stays listed. It changes none anywhere else.

**Refusals**
- `state`, `list`, `close` and `remove` are accepted just when they leave the figures possible, add no child to a closed category and keep the whole map's least amount within an Int. That includes corrections.
- So a figure can always be stated again, `list` is only refused as `:closed_to`, and `remove` only under a closed parent.
- A refused edit changes nothing.
- A refusal's category and reason are true. For `:exceeded(n)` and `:short(n)`, everything beneath that category would be possible, and the nearest that it could come to the total is n away. `:too_large` is only given for figures that are otherwise possible.

No call panics or runs forever, so no sum overflows and no index is out of range. Even so, Stet won't yet release a program that adds the package and calls it under `must not panic`. There, write `must only panic explicitly`, and put `claim never panics` on your function.

**Where the proofs stop.** They rest on two definitions, which use none of the sums that the code keeps: world.stet says what it means to agree with the figures, and proposal.stet says when an edit is possible and a refusal is true. They assume that memory doesn't run out, and take the claims of Stet's standard library as given. They say nothing of speed or of printed text. No rule is left to a check at run time.

## What's only tested
- That those definitions say what was meant. tests/model.tests compares every answer and refusal with a separate model that tries every amount, on small trees of many shapes and depths, with figures up to the limit of an Int.
- How answers and refusals are printed, by examples. tests/printing.tests also reads generated names back from refusals.
- That the code on this page works in a program that adds the package. test/readme.sh runs it.
- That a call's time doesn't grow with the map. test/cost.stet times each call on a hundred towns and on a hundred thousand.
- That a path can be of any depth. test/large.stet runs a million categories, side by side and nested.
