# totals
This package keeps figures for nested categories when they arrive from the top down: a national total first, a few regions later and some towns never. It tells you the least and the greatest that any category can hold, and how much of each total is still unexplained. It refuses an edit that would make the figures contradict each other.

## The ideas
A *path* names a category by a list of names from the top down, such as `["South", "Bath"]`. The empty path, `[]`, is the whole map. Names can hold any text and are compared exactly, and "" is a name like any other.

A *figure* is what you say that a category holds. It may be an exact amount, a rounded one or a range. Amounts are whole numbers from 0 to 2^63 - 1, the most that an Int holds.

A category is *listed* once you've given it a figure, closed it or just listed it, and then so are its ancestors. It starts *open*, which means that it may have children that nobody has listed. You *close* it to say that all its children are listed, so that it holds exactly their sum. A closed category with no children holds zero, so leave a town open if it has no subdivisions.

You can ask for the amount at any path, listed or not, and the answer has one of three labels.
- It's *stated* if the category has an exact figure.
- It's *deduced* if there's no exact figure, but the figures allow only one amount.
- It's *bounded* if they allow several. You get the least, and the greatest unless the amount could be more than an Int holds.

A category's *remainder* is its amount, less the least that each of its listed children can hold. **A remainder isn't always what the unlisted children hold,** since a listed child may hold some of it. A total of 100 with one child of 10 to 30 has a remainder of exactly 90, though its unlisted children may hold as little as 70.

## State figures, and read amounts and remainders
Make a program with `stet new . tool empty` in an empty folder, and add the package with `stet add DIR local/totals`, where DIR is this folder. Put this count of beehives in src/main.stet, and run it with `stet run`. The comments show what it prints.

```stet
import local/totals { Totals }

fn main() {
  var hives = Totals.new()
  hives.state([], 1000)
  hives.state(["North"], 400)
  hives.state(["South", "Bath"], 150)
  Console.print("{hives.amount(["North"])}")  // 400 (stated)
  Console.print("{hives.amount(["South"])}")  // 150 to 600 (bounded)
  Console.print("{hives.remainder([])}")  // 450

  // There are no other regions, so the South has all that the North doesn't.
  hives.close([])
  Console.print("{hives.amount(["South"])}")  // 600 (deduced)
  Console.print("{hives.remainder([])}")  // 0
  if hives.unexplained(["South"]) is some(rest) { Console.print("{rest}") }  // 450

  hives.state(["North", "Ayr"], 410) catch refusal {
    Console.print("{refusal}")  // North: the amounts beneath it would exceed its total by 10
  }

  // Withdrawing a figure withdraws what was deduced from it.
  hives.withdraw(["North"])
  Console.print("{hives.amount(["South"])}")  // 150 to 1000 (bounded)
}
```
demo/main.stet is a longer program, which prints the whole tree as figures arrive.

## Calls
`Totals.new()` makes a map with no figures and no closed marks, which lists only the empty path.

| Edit | What it does |
|-|-|
| `state(path, amount)` | It states an exact figure. A category has one figure at most, and any kind replaces any other. |
| `state_range(path, least, greatest)` | It states a range, which includes both ends. Leave out the greatest for "at least 500". Equal ends make an exact figure. |
| `state_rounded(path, value, unit)` | It states the range of amounts that round to the value, cut off at 0 and at 2^63 - 1. Halves are taken to have gone up. |
| `withdraw(path)` | It takes a figure back, and returns it as `figure` would. The category stays listed. |
| `list(path)` | It lists a category without giving it a figure. |
| `close(path)`, `reopen(path)` | They set and clear a category's closed mark. |
| `remove(path)` | It unlists a category and all that's beneath it, with their figures and closed marks. A closed parent stays closed. The empty path clears the map. |
| `rename(path, new_name)` | It moves a listed category to a new name under the same parent, even a closed one, with its figure, its closed mark and all that's beneath it. If the parent lists that name already, the category that had it is removed, nothing is merged, and the call returns true. Renaming to the same name changes nothing. |

| Read | What it returns |
|-|-|
| `amount(path)` | It returns `:stated(n)`, `:deduced(n)` or `:bounded(least, greatest)`. Each has `least()` and `greatest()`. |
| `remainder(path)` | It returns a `Range`, from the remainder of the least amount to that of the greatest. A `Range` has a `least`, and a `greatest` that's none if there's no limit. |
| `unexplained(path)` | It returns the remainder as a single number, or none if the amount is only bounded. |
| `figure(path)` | It returns the figure as a `Range` with its own ends, however the others narrow the amount, or none if there's no figure. |
| `children(path)` | It returns the name of each listed child once, sorted by their bytes. |
| `is_listed(path)`, `is_closed(path)` | They say whether a category is listed, and whether it's closed. |

## Refusals
Every edit but `withdraw` and `reopen` can fail with a `Refusal`, which has a `reason`, and the path of the `category` whose rule would be broken. That may be above the one that you edited, and if several figures would be broken, it's the deepest.

| Reason | Meaning |
|-|-|
| `:negative` | The amount, the rounded value or an end of the range is below zero. |
| `:least_above_greatest` | The range's ends are the wrong way round. |
| `:unit_below_one` | The rounded figure's unit is zero or negative. |
| `:not_a_multiple` | The rounded value isn't a multiple of its unit. |
| `:closed_to(name)` | It's closed, and doesn't list that child. Reopen it to add one, even with a figure of 0. |
| `:exceeded(n)` | The least that can lie beneath it would be n above its figure's greatest. |
| `:short(n)` | It would be closed, and the most that can lie beneath it would be n below its figure's least. |
| `:too_large` | The whole map's least amount would be more than an Int holds. |
| `:not_listed` | The path to be renamed isn't listed. |
| `:no_name` | The whole map has no name, so it can't be renamed. |

Each edit is judged alone. To correct several figures that hold each other in place, such as a closed total and its parts, withdraw them and then state the new ones.

A refusal prints as one line, such as `Wales > "Age > 65": an amount can't be negative`. A name is only quoted if it could be misread, and is then a JSON string with an escape for each hidden character. So a pasted Bath that ends in a direction mark shows as `"Bath\u200e"`. A character is *hidden* if Unicode calls it default ignorable, or if it isn't a letter, mark, number, punctuation, symbol or the plain space. Visible letters that look alike, such as a Latin and a Cyrillic a, aren't told apart in print, though they make different names.

## Rounded and suppressed figures
This table was rounded to the nearest 10, and prints "fewer than 5" for the Isles. Its figures don't add up, but they can all be right.

```stet
import local/totals { Totals }

fn main() {
  var hives = Totals.new()
  hives.state_rounded([], 1000, 10)
  for region in ["North", "South", "West"] { hives.state_rounded([region], 330, 10) }
  hives.state_range(["Isles"], 0, 4)
  hives.close([])

  Console.print("{hives.amount([])}")  // 995 to 1004 (bounded)
  Console.print("{hives.remainder([])}")  // 20 to 29

  hives.state([], 1005)
  Console.print("{hives.amount(["North"])}")  // 333 to 334 (bounded)
  Console.print("{hives.amount(["Isles"])}")  // 3 to 4 (bounded)
  if hives.figure(["North"]) is some(figure) { Console.print("{figure}") }  // 325 to 334
}
```
If your figures were rounded another way, use a range. With halves going to even, 320 to the nearest 10 is `state_range(path, 315, 325)`.

## Mistyped names
Rename a mistyped category. If you only withdraw its figure, a closed parent may still give it a share.

```stet
import local/totals { Totals }

fn main() {
  var hives = Totals.new()
  hives.state(["Nrth", "Ayr"], 150)
  hives.rename(["Nrth"], "North")
  Console.print("{hives.amount(["North", "Ayr"])}")  // 150 (stated)

  hives.state(["North", "Ary"], 160)  // A revised return, so Ayr is counted twice.
  if hives.rename(["North", "Ary"], "Ayr") { Console.print("replaced") }  // replaced
  Console.print("{hives.amount(["North"])}")  // 160 or more (bounded)
}
```
If a closed total couldn't be reached without the category that would be replaced, the rename is refused as `:short`. Reopen that total or withdraw its figure first.

## Paths in lines of text
`totals.parse_path(line)` reads a path such as `South/Bath`. It splits the line at each slash, and trims nothing. If any name is empty, as in `North/` or an empty line, it fails with a `MissingName`, which has the `line`.

```stet
import local/totals { Totals }

fn main() {
  var hives = Totals.new()
  hives.state([], 1000)
  hives.state(totals.parse_path("North"), 400)
  hives.state(totals.parse_path("South/Bath"), 150)

  for line in "South/Bath\n\n".lines() {
    path = totals.parse_path(line) catch missing {
      Console.print("{missing}")  // the line "" has a missing name
      continue
    }

    hives.remove(path)
  }

  Console.print("{hives.is_listed(["South", "Bath"])}")  // false
  Console.print("{hives.remainder([])}")  // 600
}
```
No line means the whole map, and no name in a line can hold a slash. Give such a path directly, as `[]` or `["North", "Ayr/Troon"]`.

## Time, memory and panics
A path can be of any depth. A call's average time depends on the length of its path and not on the size of the map, so a million towns can be listed, read and stated in about a second. These are the exceptions.
- `children` sorts the names, `remove` frees what it removes, and `rename` frees what it replaces.
- For a closed category, `remainder` and `unexplained` take longer the more different *widths* its children have. A child's width is its greatest amount less its least, going by its own figure and what's beneath it. Towns with exact, rounded or suppressed figures have only a few widths between them, however many towns there are. With more than one width for every 32 children, a call may visit each child, which takes about a millisecond for 200,000.
- Edits that keep taking a category well past that many widths and back take up to about four times as long as others.

A map's memory follows what it lists now. A category frees the memory that it kept for removed children once three quarters of them have gone, or all of them if it had fewer than eight.

Stet won't yet release a program that calls this package under `must not panic`. There, write `must only panic explicitly`, and put `claim never panics` on your function. That claim can't yet be proved on a function that calls `remove` or `rename`, so leave it off there.

## What's proved
`stet prove --thorough` proves these for any paths and figures, after any edits. An amount is *possible* if all the other categories can be given amounts that agree with it, and with every figure and closed mark.

- **The figures never contradict each other.** Every path has a possible amount, and the amounts beneath a category never exceed its figure's greatest.
- **The bounds are exact.** No amount outside them is possible, and every amount within them is, up to 2^63 - 1. The greatest is none just when 2^63 is possible too. So no answer rests on a figure that the map no longer has.
- **Each call does what Calls says,** with the labels and remainders that this page defines. An edit changes no other figure, closed mark or listing. A rename that replaces nothing changes no answer either, apart from those under the two names, and the renamed categories keep theirs.
- **An edit is refused just when it has to be.** A figure that's negative or makes no sense gets the first such reason in the table. A rename needs a listed path that has a name, and is otherwise only refused if `remove` would refuse to take what it replaces. Any other edit is accepted just when it leaves the figures possible, adds no child to a closed category and keeps the whole map's least amount within an Int.
- **Harmless edits aren't refused.** A figure can always be stated again or widened, and one that includes a possible amount is never refused as `:exceeded` or `:short`. `list` is only refused as `:closed_to`, and a removal or a replacement only under a closed parent.
- **A refusal changes nothing, and its category and reason are true.** `:too_large` is only given for figures that are otherwise possible.
- **`parse_path` fails just when a name is empty.** Otherwise its path has one name or more, none of which is empty or holds a slash, and joining them with slashes gives the line back.
- **No call panics or runs forever,** so no sum overflows and no index is out of range.

The proofs rest on two definitions, which use none of the sums that the code keeps. world.stet says what it means to agree with the figures, and proposal.stet says when an edit is possible and a refusal is true. Both use `Range.has` for an amount that's within a figure. The proofs assume that memory doesn't run out, and take the claims of Stet's standard library as given. No rule is left to a check at run time.

## What's only tested
`stet test --thorough --scripts` runs all of these but slow/importer.sh.

- **The two definitions say what was meant.** tests/agreement.tests compares every answer and refusal with a model that tries every amount, on small trees with figures of any size. That includes checking that names don't bear on what's possible. tests/wide.tests checks the remainders of wider tables.
- **Printing is as described.** tests/printing.tests has examples, reads generated names back, and tries every character of Unicode.
- **Time, memory and depth are as described.** The programs in test/ check them on up to a million categories.
- **The package works in a program that adds it.** test/readme.sh runs this page's examples, and slow/importer.sh proves a program that forbids panics and makes every call but `remove` and `rename`.
