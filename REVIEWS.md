# Reviews

## 2027-01-09, at 776794a: no bug found

### What was tried
All of it ran in programs that add the package, as a user's would.
- About 300,000 random edits of every kind, each followed by every read at a random path, against a separate Python model that keeps no sums and finds each bound by search. The figures were small, tied or near 2^63 - 1, and the names included the empty one and two spellings of é. About 2,600 renames replaced a category, and 117 were refused as short. Every answer and printed refusal agreed.
- By hand: a rename made twice, a name nested inside itself, a replacement that a closed total two levels up can't spare, the largest rounded values and units, and refusals that name blank, invisible, control and megabyte-long names.
- Five million renames among a million towns took about 0.6 µs each, and the slowest 0.3 ms. Renaming their region took under 0.1 µs. Replacing each town with the next, until one was left, slowed no later call. A tree 20,000 deep with a branch at each level was copied and replaced.

### Known gaps, for the owner to decide
README.md or NOTES.md names each of these, so none is counted as a bug.
1. **A revised return can be refused.** State the total as 100, Bath as 60 and Bth as 40, and close the whole map. Renaming Bth to Bath is refused with "the whole map: the amounts beneath it would fall 60 short of its total", and changes nothing. It goes through after reopening. The ticket gives no such exception, but SPEC.md refuses impossible figures, so this looks right. It's the open question in NOTES.md.
2. **Watching the remainder of a large, closed, rounded table takes minutes.** State 200,000 towns as 10 to the nearest 10 and the total as 2,000,000, and close the whole map. Then state each town as exactly 10, and read `unexplained([])` after each. That took 167 s. With 100,000 towns it took 35 s, even if only two of them were rounded, against 0.01 s if one was or the map was open. The ticket on ranges allows this cost.
3. **A remainder can be misread as what's unlisted.** With a total of 100 and one child of 10 to 30, `remainder([])` is exactly 90, though the unlisted children hold 70 to 90. With a closed 100 and two children that have no figures, it's 100, though nothing is unlisted. Both follow the definition that the ticket on ranges gave.
4. **An importer can't prove that it never panics if it calls `remove` or `rename`.** `claim never panics` wasn't proved on a function that calls either, and `must not panic` rejects even `state`. So such a program has no proved way to mend a mistyped name. No call panicked in any run.
