# Notes

## Open questions
- **Does a deduced amount explain its parent's total?** Here it does. If a closed total of 100 has one child stated as 30 and another deduced as 70, nothing of the 100 is unexplained, and all of the 70 is. Otherwise the same 70 would be reported at two levels.
- **What is a closed category with no children?** Here it's zero, the sum of an empty list. So a town that has a figure and no subdivisions is left open, and closing it is refused.
- **Does withdrawing a figure unlist its category?** Here it doesn't. The amount becomes unknown, and not zero, since otherwise a closed parent would hand it to a sibling as a deduction. But the name stays even if only that figure listed it. Under a total of 1000, state and withdraw a mistyped "Nroth", state North as 400 and South as 500, and close the total. That's accepted, with "Nroth" deduced as 100, where `remove` would have led to a refusal. The alternative is for `withdraw` to unlist what only its figure had listed.
- **Does the package have to work under an importer's `must not panic`?** Here it doesn't, and README.md says what to write instead. It would if no `proved require` called ordinary code. That takes a spec copy of `tally_after` and of Tally's four methods, and slows every importer's `stet prove`.

## Rules that must always hold
1. The amounts beneath a category never exceed its total, and those beneath a closed category can always add up to it.
2. An edit that makes the figures impossible is refused with the deepest impossible category named, and changes nothing. Any other is accepted, unless it adds a child to a closed category or the sum outgrows an Int.
3. The least and greatest amounts are exact: the true amount is never outside them, and each of them could be the true amount.
4. An amount is called deduced only when its bounds meet, and stated only when someone stated it.
5. Withdrawing or correcting a figure leaves nothing behind that rested on it, and changes no other figure.
6. A category's remainder is what's left of its total after the least that each child can hold.
7. An edit lists nothing but its path and that path's ancestors. Only `remove` unlists, and it takes all that's at or beneath its path and nothing else.

## Other rules
- If an edit could be refused for several reasons, it gets the first of these: `:negative`, `:closed_to`, `:exceeded` or `:short`, and `:too_large`.
- A `:too_large` refusal names the whole map.
- A printed refusal quotes a name, as JSON does, if it's empty, has a blank character at either end, holds `>`, `:`, `"` or a control character, or is "the whole map".
- Removing a category that isn't listed succeeds, and does nothing.
