# totals
A map over nested categories, for figures that arrive from the top down: a national total first, a few regions later and some towns never. It keeps each total's unexplained remainder, gives the least and greatest possible amount at any path, and deduces the amounts that are forced. A figure may be exact, rounded or a range.

Add it to a Stet program with `stet add DIR local/totals`, where DIR is this folder.

```stet
import local/totals { Totals }

fn main() {
  var hives = Totals.new()
  hives.state([], 1000)  // The empty path is the whole map.
  hives.state(["North"], 400)
  hives.state(["South", "Bath"], 150)
  Console.print("{hives.amount(["South"])}")  // 150 to 600 (bounded)

  hives.close([])  // There are no other regions.
  Console.print("{hives.amount(["South"])}")  // 600 (deduced)
  if hives.unexplained(["South"]) is some(rest) { Console.print("{rest}") }  // 450

  hives.state(["North", "Ayr"], 410) catch refusal {
    Console.print("{refusal}")  // North: the amounts beneath it would exceed its total by 10
  }

  hives.withdraw(["North"])
  Console.print("{hives.amount(["South"])}")  // 150 to 1000 (bounded)
}
```
demo/main.stet is a longer program, which prints the whole tree as figures arrive.

## Rounded and suppressed figures
This table was rounded to the nearest 10, and prints "fewer than 5" for the Isles. Its figures don't add up, but they can all be right.

```stet
import local/totals { Totals }

fn main() {
  var hives = Totals.new()
  hives.state_rounded([], 1000, 10)
  for region in ["North", "South", "West"] { hives.state_rounded([region], 330, 10) }
  hives.state_range(["Isles"], 0, 4)
  hives.close([])

  Console.print("{hives.amount([])}")  // 995 to 1004 (bounded)
  Console.print("{hives.remainder([])}")  // 20 to 29

  hives.state([], 1005)
  Console.print("{hives.amount(["North"])}")  // 333 to 334 (bounded)
  Console.print("{hives.amount(["Isles"])}")  // 3 to 4 (bounded)
  if hives.figure(["North"]) is some(figure) { Console.print("{figure}") }  // 325 to 334
}
```
`state_rounded` takes halves to have gone up. If they were rounded another way, use a range. With halves going to even, 320 to the nearest 10 is `state_range(path, 315, 325)`.

## Mistyped names
Rename a mistyped category. If you only withdraw its figure, it stays listed, and a closed parent may give it a share.

```stet
import local/totals { Totals }

fn main() {
  var hives = Totals.new()
  hives.state(["Nrth", "Ayr"], 150)
  hives.rename(["Nrth"], "North")
  Console.print("{hives.amount(["North", "Ayr"])}")  // 150 (stated)

  hives.state(["North", "Ary"], 160)  // A revised return, so Ayr is counted twice.
  if hives.rename(["North", "Ary"], "Ayr") { Console.print("replaced") }  // replaced
  Console.print("{hives.amount(["North"])}")  // 160 or more (bounded)
}
```
If the parent already lists the new name, that category goes, with its figure, its closed mark and all that's beneath it. Nothing is merged. If a closed total couldn't be reached without it, the rename is refused as `:short`, so reopen that total or withdraw its figure first.

## Reading paths
A path may be written as `South/Bath`. To read one from a line, write `totals.parse_path(line)`. It splits the line at each slash, and trims nothing. If any of its names is empty, as in `North/` or an empty line, it fails with a `MissingName`, which has the `line`.

```stet
import local/totals { Totals }

fn main() {
  var hives = Totals.new()
  hives.state([], 1000)
  hives.state(totals.parse_path("North"), 400)
  hives.state(totals.parse_path("South/Bath"), 150)

  for line in "South/Bath\n\n".lines() {
    path = totals.parse_path(line) catch missing {
      Console.print("{missing}")  // the line "" has a missing name
      continue
    }

    hives.remove(path)
  }

  Console.print("{hives.is_listed(["South", "Bath"])}")  // false
  Console.print("{hives.remainder([])}")  // 600
}
```
This has two limits: no line means the whole map, and no name in a line can hold a slash. Give such a path directly, as `[]` or `["North", "Ayr/Troon"]`.

## Calls
A path is a list of names from the top down. Names are compared exactly, and can hold any text. Only `[]` is the whole map, and "" is a name like any other.

| Call | What it does |
|-|-|
| `state(path, amount)` | States a category's exact total. A category has one figure at most, and any kind replaces any other. |
| `state_range(path, least, greatest)` | States a range, which includes both ends. Leave out the greatest for "at least 500". Equal ends make an exact figure. |
| `state_rounded(path, value, unit)` | States the range of amounts that round to the value, cut off at 0 and at 2^63 - 1. |
| `figure(path)` | Returns a category's figure as a `Range`, with its own ends, or none. A `Range` has a `least`, and a `greatest` that may be none. |
| `withdraw(path)` | Takes a figure back, and returns it as `figure` would. The category stays listed, with no figure. |
| `list(path)` | Lists a category that has no figure yet. Stating or closing one lists it too, and each of those lists its ancestors. |
| `close(path)`, `reopen(path)` | Says that all of a category's children are listed, so that it's exactly their sum, or takes that back. |
| `remove(path)` | Unlists a category and all that's beneath it. Its parent stays closed if it was. The empty path clears the map. |
| `rename(path, new_name)` | Gives a listed category a new name under the same parent, even a closed one, and returns whether that replaced another. It keeps its figure, its closed mark and all that's beneath it. |
| `amount(path)` | Returns `:stated(n)`, `:deduced(n)` or `:bounded(least, greatest)`, for any path, listed or not. Only an exact figure is called stated. Each has `least()` and `greatest()`, which is none if the amount could be more than 2^63 - 1. |
| `remainder(path)` | Returns a `Range` for any path, listed or not: the least and greatest amounts, each less the sum of the listed children's least amounts. It has no greatest if the amount has none. |
| `unexplained(path)` | Returns the single remainder of a stated or deduced amount. It's none if the amount is only bounded. |
| `children(path)`, `is_listed(path)`, `is_closed(path)` | Say what's listed. Children are sorted. |

An open category may always have children that nobody has listed. A closed one with no children holds zero, so leave a town open if it has no subdivisions.

A call's average time depends on the length of its path and not on the size of the map, except that `children` sorts the names, `remove` frees what it removes and `rename` frees what it replaces. A million towns can be listed, read and stated in about a second. A map's memory follows what it lists now: a category gives back the room of its removed children once three quarters of them have gone, or all of them if it had fewer than eight.

A remainder can be watched as figures arrive, with one limit: for a closed category, `remainder` and `unexplained` take longer the more different *widths* its children have. A child's width is its greatest amount less its least, going by its own figure and what's beneath it. Towns with exact, rounded or suppressed figures have only a few widths between them, however many towns there are. With very many, more than one for every 32 children, a call may visit each child, which takes about a millisecond for 200,000. Edits that keep taking a category well past that many widths and back take up to about four times as long as others.

## Refusals
The three ways to state a figure, `list`, `close`, `remove` and `rename` can fail with a `Refusal`, which has the path of the `category` whose rule would be broken, and a `reason`. That category may be above the one that you edited. If several figures would be broken, it's the deepest.

| Reason | Meaning |
|-|-|
| `:negative` | The amount, the rounded value or an end of the range is below zero. |
| `:least_above_greatest` | The range's ends are the wrong way round. |
| `:unit_below_one` | The rounded figure's unit is zero or negative. |
| `:not_a_multiple` | The rounded value isn't a multiple of its unit. |
| `:closed_to(name)` | It's closed, and doesn't list that child. Reopen it to add one, even with a figure of 0. |
| `:exceeded(n)` | The least that can lie beneath it would be n above its figure's greatest. |
| `:short(n)` | It would be closed, and the most that can lie beneath it would be n below its figure's least. |
| `:too_large` | The whole map's least amount would be more than an Int holds, which is 2^63 - 1. |
| `:not_listed` | The path to be renamed isn't listed. |
| `:no_name` | The whole map has no name, so it can't be renamed. |

A refusal prints as one line, such as `Wales > "Age > 65": an amount can't be negative`. A name is only quoted if it could be misread, and is then a JSON string.

A character is *hidden* if Unicode calls it default ignorable, or if it isn't a letter, mark, number, punctuation, symbol or the plain space. Each is printed as an escape, so a pasted Bath that ends in a direction mark shows as `"Bath\u200e"`. Visible letters that look alike, such as a Latin and a Cyrillic a, aren't told apart in print, though they make different names.

Each edit has to leave the figures possible. To correct several that hold each other in place, such as a closed total and its parts, withdraw them and then state the new ones.

## What's proved
These hold for any paths and figures, after any edits. An amount is *possible* if all the other categories can be given amounts that agree with it, and with every figure and closed mark.

**Answers**
- The figures never contradict each other: every path has a possible amount, and the amounts beneath a category never exceed its figure's greatest.
- The bounds are exact. No amount outside them is possible, and every amount within them is, up to 2^63 - 1. The greatest is none just when an amount of 2^63 is possible too.
- An answer rests only on what the map holds now, and never on a figure that was withdrawn, widened, corrected, removed or replaced.
- An amount is called stated just when it has an exact figure, and otherwise deduced just when its bounds meet.
- A remainder's bounds are the category's, each less the sum of its listed children's least amounts. There's a single remainder unless the amount is only bounded. A remainder isn't always what the unlisted children hold, since a listed child may hold some of it. A total of 100 with one child of 10 to 30 has a remainder of exactly 90, though its unlisted children may hold as little as 70.
- `figure` and `withdraw` return the figure that was stated, with its own ends.
- `is_listed` and `is_closed` say what the edits left. `children` has each listed child once, in order, and nothing else.

**Edits**
- A new map has no figures and no closed marks, and lists only the empty path.
- A rounded figure has just the amounts from half a unit below its value to just under half a unit above it, as far as they're from 0 to 2^63 - 1.
- Stating, `withdraw`, `close` and `reopen` set or clear the figure or the closed mark that they name, and change no other. `list` changes none.
- Stating, `list` and `close` list their path and its ancestors, and nothing else. They unlist nothing, and `withdraw` and `reopen` don't change what's listed.
- `remove` leaves no figure, closed mark or listed category at its path or beneath it, except that the empty path stays listed. It changes none anywhere else.
- `rename` moves a category to its new name with its figure, its closed mark and all that's beneath it. Nothing is left under the old name, or of a category that was replaced. No other figure, closed mark or listing changes, and renaming to the same name changes nothing.
- `rename` returns true just when it replaced another category. If it replaced none, the renamed category and its descendants keep their amounts, labels and remainders, and so does every path that's under neither name.

**Reading paths**
- `parse_path` fails just when a line is empty or has an empty name. Otherwise its path has one name or more, none of which is empty or holds a slash, and joining them with slashes gives the line back.

**Refusals**
- A figure that's negative or makes no sense is refused for the first such reason in the table, with its own category named.
- Any other figure, `list`, `close` and `remove` are accepted just when they leave the figures possible, add no child to a closed category and keep the whole map's least amount within an Int. That includes corrections.
- A figure can always be stated again or widened. One that includes a possible amount is never refused as `:exceeded` or `:short`.
- `list` is only refused as `:closed_to`, and `remove` is only refused under a closed parent.
- `rename` is refused as `:no_name` for the whole map, and as `:not_listed` for a path that isn't listed, with that path named. Any other rename is accepted, unless it would replace a category that `remove` would refuse to take. That only happens under a closed parent.
- A refused edit changes nothing.
- A refusal's category and reason are true. `:exceeded(n)` and `:short(n)` name the deepest figure that would be broken, and the amounts beneath it would miss it by n at best. `:too_large` is only given for figures that are otherwise possible.

No call panics or runs forever, so no sum overflows and no index is out of range. Even so, Stet won't yet release a program that adds the package and calls it under `must not panic`. There, write `must only panic explicitly`, and put `claim never panics` on your function. That claim can't yet be proved on a function that calls `remove` or `rename`, so leave it off there.

**Where the proofs stop.** They rest on two definitions, which use none of the sums that the code keeps: world.stet says what it means to agree with the figures, and proposal.stet says when an edit is possible and a refusal is true. Both use `Range.has` for an amount that's within a figure. They assume that memory doesn't run out, and take the claims of Stet's standard library as given. They say nothing of speed or of printed text. No rule is left to a check at run time.

## What's only tested
- That those definitions say what was meant. tests/agreement.tests compares every answer, remainder and refusal with a separate model that tries every amount, on small trees of many shapes and depths, with exact figures and ranges up to the limit of an Int. The model renames by moving each path, which checks that names don't bear on what's possible. tests/wide.tests checks the remainders of tables too wide for it.
- How answers, ranges and refusals are printed, by examples. tests/printing.tests also reads generated names back from refusals, and checks for every character of Unicode that it's escaped just when it should be.
- That the code on this page works in a program that adds the package. test/readme.sh runs it, and slow/importer.sh proves one that forbids panics and makes every call but `remove` and `rename`.
- That a call's time doesn't grow with the map, apart from the exceptions under Calls. test/cost.stet times the calls on a hundred towns and on a hundred thousand, with exact figures and with ranges of one width, several and many. test/watch.stet watches the remainder of 200,000 rounded towns.
- That removed categories give their memory back. test/memory.stet empties thirty regions of 100,000 towns in several ways.
- That a path can be of any depth. test/large.stet runs a million categories, side by side and nested.
