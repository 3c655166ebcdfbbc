# Notes

## Open questions
None.

## Rules that must always hold
1. Every expanded table obeys all its declared symmetries and sum identities exactly.
2. An entry that is forced to equal its own negative is zero.
3. No value that I listed is changed or lost, and none is made up.
4. Conflicting entries are reported with the swaps that connect them, and entries that agree are never called a conflict. An identity that holds is never called broken.
5. A file from the old writer is reproduced byte for byte.
6. I'm never told that the two readers agree when a component differs.
7. Every contracted component is exactly the sum that was written, and an index that's raised and then lowered gives back the same table.
8. I'm told that an equation holds at a point just when its sides are equal there at every index.
9. Without `--equation`, `--metric` or `--stored`, the answers of `check`, `expand`, `compare` and `rewrite` owe nothing to the metric or to equations.
10. A comment never changes a component, and never hides or causes a contradiction.
11. A comment or a tab on one line never changes how the title or the coordinates on another are read.

## Other rules
- If a file has any contradiction, no command prints, compares, contracts or saves any of its tables.
- A sum identity is checked, and never fills in a component. It isn't checked in a table that has a conflict, so mending a conflict may reveal a broken identity.
- A header can't declare a trace. Traces are checked by equations.
- An entry that has to equal its own negative, and is listed with another value than zero, is a contradiction.
- The old writer refuses tables that break their symmetries or identities, so contradictions come from later edits.
- An entry may be repeated, or listed beside one that it follows from, if the values agree.
- Each entry is reported at most once, against the first listed entry that swaps connect it to. If it agrees with that one, and that one equals its own negative, each is reported as having to be 0. Deleting the reported entries leaves no conflict.
- A broken identity is shown once for each combination of listed entries in its sum.
- A tensor with no `at` line for a point has no table there. An `at` line with no entries is a table of zeros.
- A file doesn't say which indices are upper. Sums take them all as lower, unless `--stored` says otherwise.
- `rewrite` gives an edited file the old writer's layout, which drops comments, zeros and entries that follow from others. So it refuses to save over its input.
- The new reader accepts a byte order mark, and an `=` with no spaces around it. The old one doesn't, and `compare` reports that as a difference.
- Values such as `+3`, `0.5` and `1e3`, and headers such as `ba = -ab` and `ab + -ba = 0`, are refused with their line, though the old reader accepts them.
- A file without its `end` line is refused, and so is a line with a control character other than a tab.
- There's no limit on sizes, apart from 52 letters for indices. Every component that follows from an entry is held in memory, which is 0.8 GB for a fully antisymmetric tensor of rank 10.
- A line is read as if its comment weren't there, so one that's incomplete without it is refused, and an explanation cites a symmetry or an identity without it. A control character is refused in a comment too.
- In a file with no point, the single spaces that make every word a coordinate are those between the names. Any blanks may follow the keyword.
- `compare` gives the old reader the file with its comments, so one that it trips on is a difference.
- Sums and equations on the command line have no comments.
- A `--stored` or `--metric` that names a tensor that the file lacks is refused, even when no sum needs it. A file needs no `g` until an index is raised or lowered.
- In a sum, a minus sign may touch what follows it only in a fraction, as in `-1/2 S[]`. A tensor's name may start with `-` or hold `=`, so `-R[a,b]` names the tensor `-R`, and an equation's `=` needs spaces too.
- A factor has no spaces inside its brackets, and the letters in a `--stored` are all different.
- Only a right side that's spelled `0` is let off having the left's free letters.
- A term whose fraction is 0 still needs its tensors, and the metric if it moves an index.
- A metric that only lowers indices still has to have an inverse. One that's only a factor with lower indices is a tensor like any other.
- A metric is symmetric if its values are, whatever its header declares.
- A malformed sum, equation or option is refused before any file is read.
- A direction mark, a line separator or an invalid byte in a file's name is escaped too, but a backslash isn't. When a file can't be read or saved, the message spells an escape as `\u{1b}`.
- `check` writes a large count with commas, as in `holds at 1,000 of 1,000 points`.
- If an equation is refused for one file, as for an unknown tensor, the other equations and files are still checked. The exit code is the highest that any of them gave.
