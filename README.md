# totals
A map over nested categories, for figures that arrive from the top down: a national total first, a few regions later and some towns never. It keeps each total's unexplained remainder, gives the least and greatest possible amount at any path, and deduces the amounts that are forced.

Add it to a Stet program with `stet add DIR local/totals`, where DIR is this folder.

```stet
import local/totals { Totals }

fn main() {
  var hives = Totals.new()
  hives.state([], 1000)  // The empty path is the whole map.
  hives.state(["North"], 400)
  hives.state(["South", "Bath"], 150)
  Console.print("{hives.amount(["South"])}")  // 150 to 600 (bounded)

  hives.close([])  // There are no other regions.
  Console.print("{hives.amount(["South"])}")  // 600 (deduced)
  if hives.unexplained(["South"]) is some(rest) { Console.print("{rest}") }  // 450

  hives.state(["North", "Ayr"], 410) catch refusal {
    Console.print("{refusal}")  // North: the amounts beneath it would exceed its total by 10
  }

  hives.withdraw(["North"])
  Console.print("{hives.amount(["South"])}")  // 150 to 1000 (bounded)
}
```
demo/main.stet is a longer program, which prints the whole tree as figures arrive.

## Calls
A path is a list of names from the top down. Names are compared exactly, and can hold any text. To read one from a line, write `line.split('/').map(name => copy name)`.

| Call | What it does |
|-|-|
| `state(path, amount)` | States a category's total, or corrects it. |
| `withdraw(path)` | Takes a figure back, and returns it. The category stays listed, with no figure. |
| `list(path)` | Lists a category that has no figure yet. `state` and `close` list one too, and all three list its ancestors. |
| `close(path)`, `reopen(path)` | Says that all of a category's children are listed, so that it's exactly their sum, or takes that back. |
| `remove(path)` | Unlists a category and all that's beneath it. Its parent stays closed if it was. The empty path clears the map. |
| `amount(path)` | Returns `:stated(n)`, `:deduced(n)` or `:bounded(least, greatest)`, for any path, listed or not. Each has `least()` and `greatest()`, which is none if nothing limits it. |
| `unexplained(path)` | Returns what's left of a stated or deduced amount after the least that each child can hold. It's none if the amount is only bounded. |
| `children(path)`, `is_listed(path)`, `is_closed(path)` | Say what's listed. Children are sorted. |

An open category may always have children that nobody has listed. A closed one with no children holds zero, so leave a town open if it has no subdivisions.

A call's time depends on the length of its path and not on the size of the map, except that `children` sorts the names and `remove` frees what it removes. A million towns can be listed, read and stated in about a second.

## Refusals
`state`, `list`, `close` and `remove` can fail with a `Refusal`, which has the path of the `category` whose rule would be broken, and a `reason`. That category may be above the one that you edited.

| Reason | Meaning |
|-|-|
| `:exceeded(n)` | The amounts beneath it would exceed its total by n. |
| `:short(n)` | It would be closed, with amounts beneath it that fall n short of its total. |
| `:closed_to(name)` | It's closed, and doesn't list that child. Reopen it to add one, even with a figure of 0. |
| `:negative` | The amount is below zero. |
| `:too_large` | The whole map's figures would add up to more than an Int holds, which is 2^63 - 1. |

Each edit has to leave the figures possible. To correct several that hold each other in place, such as a closed total and its parts, withdraw them and then state the new ones.

## What's proved
- The amounts beneath a category never exceed its total, and there's always a way to give every category an amount that agrees with all the figures and closed marks.
- The bounds are exact. No such way has an amount outside them, and every amount within them occurs in one. So an answer rests only on what the map holds now, and never on a figure that was withdrawn or corrected.
- An amount is called stated just when it has a figure, and otherwise deduced just when its bounds meet.
- A remainder is the category's amount less its children's least amounts, and there is one unless the amount is only bounded.
- A refused edit changes nothing. `state`, `withdraw`, `list`, `close` and `reopen` change no figure or closed mark but the one that they name.
- A category's first figure is accepted if it's within the bounds, unless it's refused as `:closed_to` or `:too_large`.
- No arithmetic on amounts overflows, and no index is out of range.

world.stet defines what it means to agree with the figures.

## What's only tested
These are compared with a model that tries every amount, in tests/model.tests:
- that corrections, `list`, `close` and `remove` are refused only when they have to be, and so is a new child as `:closed_to`
- which category a refusal names
- which categories are listed after an edit, and what `remove` leaves

A refusal's reason and message, and when it's `:too_large`, are tested by examples. test/large.stet runs a million categories, side by side and nested.
