# Reviews

## 2027-01-09, at 776794a: no bug found

### What was tried
All of it ran in programs that add the package, as a user's would.
- About 300,000 random edits of every kind, each followed by every read at a random path, against a separate Python model that keeps no sums and finds each bound by search. The figures were small, tied or near 2^63 - 1, and the names included the empty one and two spellings of é. About 2,600 renames replaced a category, and 117 were refused as short. Every answer and printed refusal agreed.
- By hand: a rename made twice, a name nested inside itself, a replacement that a closed total two levels up can't spare, the largest rounded values and units, and refusals that name blank, invisible, control and megabyte-long names.
- Five million renames among a million towns took about 0.6 µs each, and the slowest 0.3 ms. Renaming their region took under 0.1 µs. Replacing each town with the next, until one was left, slowed no later call. A tree 20,000 deep with a branch at each level was copied and replaced.

### Known gaps, for the owner to decide
README.md or NOTES.md names each of these, so none is counted as a bug.
1. **A revised return can be refused.** State the total as 100, Bath as 60 and Bth as 40, and close the whole map. Renaming Bth to Bath is refused with "the whole map: the amounts beneath it would fall 60 short of its total", and changes nothing. It goes through after reopening. The ticket gives no such exception, but SPEC.md refuses impossible figures, so this looks right. It's the open question in NOTES.md.
2. **Watching the remainder of a large, closed, rounded table takes minutes.** State 200,000 towns as 10 to the nearest 10 and the total as 2,000,000, and close the whole map. Then state each town as exactly 10, and read `unexplained([])` after each. That took 167 s. With 100,000 towns it took 35 s, even if only two of them were rounded, against 0.01 s if one was or the map was open. The ticket on ranges allows this cost.
3. **A remainder can be misread as what's unlisted.** With a total of 100 and one child of 10 to 30, `remainder([])` is exactly 90, though the unlisted children hold 70 to 90. With a closed 100 and two children that have no figures, it's 100, though nothing is unlisted. Both follow the definition that the ticket on ranges gave.
4. **An importer can't prove that it never panics if it calls `remove` or `rename`.** `claim never panics` wasn't proved on a function that calls either, and `must not panic` rejects even `state`. So such a program has no proved way to mend a mistyped name. No call panicked in any run.

## 2027-01-09, at 120fa5b: no bug found

### What was tried
This looked where the review above didn't.
- **Known answers.** About 23,000 tables of 12 to 100,000 categories were made from true amounts, published as exact, rounded, ranged or missing figures, and entered in a shuffled order. None was refused, and the truth was always within the bounds. A second order, and a map rebuilt from the public reads, gave the same answers. Fixing each category in turn within its bounds always added up, and putting the figures back undid it.
- **Other hosts.** A wrapper that was built for Python, JavaScript and Wasm gave the same answers in each to 300,000 random calls, with figures near 2^32, 2^53 and 2^63 and names such as `__proto__`. Each handled a path a million deep.
- **Callers at once.** 2,000 tasks, four of which panicked, competed for a shared total with room for 1,500. Just 1,500 figures got in.
- **Time and memory.** A million names in each of eight patterns, such as long shared prefixes, took under a second to state. Twenty million categories passing through a window of 1,000, and five million rounds of refused edits, each stayed within 13 MB. The branching tree 100,000 deep, which the last review couldn't finish, was built in six minutes, and then copied, replaced and removed.
- **Printing.** Every Unicode character, alone and at the start, middle and end of a name, was quoted as NOTES.md says and read back from a refusal.
- **Shipping.** The package passes `stet release`, `stet publish` and an importer's `stet prove deps`. A program that calls `remove` and `rename` under `must only panic explicitly` can be released.

### More gaps, for the owner to decide
None is counted as a bug, since an owner could fairly accept each. The four above are still open.
1. **A blank line can clear the map.** README.md's way to read a path drops empty names, so a blank line is the whole map. Passing each line of `"South/Bath\n\n"` through it to `remove` erased every figure, with no warning. Likewise, stating `North/` as 160, as a row with a blank town would, replaced North's own 400. README.md gives both rules, but doesn't warn of what they do together.
2. **Removing towns one at a time doesn't give all their memory back.** Thirty regions were each given 100,000 towns and then emptied that way. The peak was 458 MB, against 17 MB if each region was removed whole. A map that had shrunk from a million towns to one took 0.6 ms to copy, against 0.15 µs for a new map of one town.
3. **Some invisible characters still make a refusal misleading.** List Bath, close the whole map, and state a figure for "Bath" followed by U+200E, a direction mark that pasted text can carry. The refusal reads "the whole map: it's closed, and doesn't list Bath", with no quotes. A soft hyphen does the same. U+0085, U+2028 and U+2029 are printed unescaped, so Python's `splitlines` finds two lines where README.md says one. The refusal's `category` and `reason` are right.
4. **Publishing doesn't spare importers the proofs.** `stet publish` passes, but reports `malformed-claim` for the `proved require` of `Category.apply`, and says that programs will have to prove the claims that they rely on. Releasing a small importer took about 25 s.
