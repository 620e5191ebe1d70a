# Notes

## Rules that must always hold
1. The figures are always possible: the amounts beneath a category never exceed its figure's greatest, and those beneath a closed one can reach its least. An edit that would break this is refused with the deepest impossible category named. Any other is accepted, in whatever order the figures arrive, unless README.md's table of refusals has a reason against it. A refused edit changes nothing.
2. The least and greatest amounts are exact: the true amount is never outside them, and every amount within them is possible. A greatest above 2^63 - 1 is given as no limit, and is never a reason to refuse.
3. An amount is called deduced only when its bounds meet, and stated only when its figure is exact.
4. Answers rest only on what the map holds now, and never on a figure that was withdrawn, widened, corrected, removed or replaced. A figure reads back with its own ends, however others narrow its amount.
5. The bounds of a category's remainder are its least and greatest amounts, each less the sum of its listed children's least amounts. It has a single remainder just when its amount is stated or deduced.
6. An edit changes no figure, closed mark or listing but those that it names, and lists nothing but its path and that path's ancestors. Only `remove` and `rename` unlist. `remove` takes all that's at or beneath its path. `rename` moves all of that to the new name under the same parent, with the same amounts, labels and remainders everywhere, once any category that had the name has gone as it would by `remove`.
7. No call's average time grows with the map, apart from the exceptions that README.md gives, and a map's memory follows what it lists now, however it shrank.
8. A line with a missing name is never taken for a category or the whole map.
9. A printed refusal is one line with no hidden character, and each name can be read back from it exactly.

## Other rules
- If an edit could be refused for several reasons, it gets the first of these: `:negative`, `:least_above_greatest` or `:unit_below_one`, `:not_a_multiple`, `:closed_to`, `:exceeded` or `:short`, and `:too_large`.
- A `:too_large` refusal names the whole map.
- A rounded figure whose range holds one amount, as 0 to the nearest 2 does, is an exact figure.
- Removing a category that isn't listed succeeds, and does nothing.
- A printed refusal quotes a name if it's empty, has a space at either end, holds `>`, `:`, `"` or a hidden character, or is "the whole map". A hidden character gets JSON's short escape if it has one, such as `\t`, and otherwise `\u` escapes with lowercase digits.
- What's hidden goes by the Unicode version of Stet's library, so a character that's unassigned there is hidden.
