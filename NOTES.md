# Notes

## Open questions
- Is one pattern of edits allowed to be slower by more than the ticket's quarter? Give 12,600 of 200,000 rounded towns ranges that all differ in width, round them again, and keep doing so. Those edits take about four times as long as others, since the widths are counted anew each time. Counting every width always would avoid that, but would double the time of each edit on any table with very many widths, and add half to its memory.

## Rules that must always hold
1. The amounts beneath a category never exceed its figure's greatest, and those beneath a closed category can always reach its least.
2. An edit that makes the figures impossible is refused with the deepest impossible category named, and changes nothing. Any other is accepted, in whatever order the figures arrive, unless its own figure is negative or makes no sense, it adds a child to a closed category, it renames the whole map or a path that isn't listed, or the whole map's least amount outgrows an Int.
3. The least and greatest amounts are exact: the true amount is never outside them, and every amount within them is possible. A greatest above 2^63 - 1 is given as no limit, and is never a reason to refuse.
4. An amount is called deduced only when its bounds meet, and stated only when its figure is exact.
5. Withdrawing, widening or correcting a figure leaves nothing behind that rested on it, and changes no other figure. A figure reads back with its own ends, however others narrow its amount.
6. The bounds of a category's remainder are its least and greatest amounts, each less the sum of its listed children's least amounts. It has a single remainder just when its amount is stated or deduced.
7. Apart from `rename`, an edit lists nothing but its path and that path's ancestors, and only `remove` unlists. It takes all that's at or beneath its path and nothing else.
8. No call's average time grows with the map, except that `children` sorts, `remove` frees, `rename` frees what it replaces, and a closed category's remainder takes longer the more different widths its children's bounds have now.
9. A renamed category keeps its parent, its figure, its closed mark and all that's beneath it, and nothing is left under its old name. If the parent listed the new name, that category goes with all that's beneath it, and no answer still rests on it. If a closed total needs that category, the rename is refused and changes nothing. No other figure, closed mark or listing changes.
10. Renaming to a name that the parent doesn't list changes no amount, label or remainder. Those of the category and its descendants are just found under the new name.
11. A line with a missing name is never taken for a category or the whole map.
12. A printed refusal is one line with no hidden character, and each name can be read back from it exactly.
13. A map's memory follows what it lists now, however it shrank.

## Other rules
- If an edit could be refused for several reasons, it gets the first of these: `:negative`, `:least_above_greatest` or `:unit_below_one`, `:not_a_multiple`, `:closed_to`, `:exceeded` or `:short`, and `:too_large`.
- A negative unit is refused as `:unit_below_one`, and not as `:negative`.
- A rounded figure is kept only as its range. If that holds one amount, as 0 to the nearest 2 does, it's an exact figure.
- A `:too_large` refusal names the whole map.
- A printed refusal quotes a name, as JSON does, if it's empty, has a space at either end, holds `>`, `:`, `"` or a hidden character, or is "the whole map". A hidden character gets JSON's short escape if it has one, such as `\t`, and otherwise `\u` escapes with lowercase digits.
- What's hidden goes by the Unicode version of Stet's library, so a character that's unassigned there is hidden.
- A line of nothing but spaces is a path of one name, since nothing is trimmed.
- Removing a category that isn't listed succeeds, and does nothing.
