# Notes

## Open questions
- **Is this the real format?** SPEC.md gives no sample file, so the format and the old Python code in legacy/ were both designed here.
- **Is a component zero if no swap leads to it from a listed entry?** We say yes, as printed tables of curvature do, and the old writer leaves zeros out.
- **May a sum identity fill in a component?** We say no, since SPEC.md only omits what swaps can restore. Identities are checked, and a file that relies on one to supply a value is reported as breaking it.
- **What if a file gives a value other than zero to an entry that has to equal its own negative?** We report a contradiction, and don't quietly replace the value with zero.
- **Are traces sum identities?** We say no. An identity adds and subtracts reorderings of all the indices, as the first Bianchi identity does. A trace would need the metric.
- **Who writes the files?** SPEC.md has the command take over reading, so it hands its full tables to the old writer to write them back.
- **Should everything that the old reader accepts be read?** We say no. It takes values such as `+3`, `0.5` and `1e3`, and equations such as `ba = -ab` and `ab + -ba = 0`, which the old writer never writes. We refuse them and name the line.
- **Are tensors of rank 11 or more needed?** We assume not. Every component that follows from an entry, even from a 0, is held in memory, and one entry of rank n can lead to n! of them. A fully antisymmetric tensor takes 0.8 GB to check at rank 10, and would take over ten times that at rank 11. The alternative is to work out each component when it's asked for, though the old Python code would still need them all.
- **Should a table that has a conflict have its identities checked too?** We say no, since it has no definite values. So mending a conflict may reveal a broken identity. The alternative is to check the sums that no conflicting entry is in.

## Rules that must always hold
1. Every expanded table obeys all its declared symmetries and sum identities exactly.
2. An entry that is forced to equal its own negative is zero.
3. No value that I listed is changed or lost, and none is made up.
4. Conflicting entries are reported with the swaps that connect them, and entries that agree are never called a conflict. An identity that holds is never called broken.
5. A file from the old writer is reproduced byte for byte.
6. I'm never told that the two readers agree when a component differs.

## Other rules
- If a file has any contradiction, no command prints, compares or saves any of its tables.
- The old writer refuses tables that break their symmetries or identities, so contradictions come from later edits.
- An entry may be repeated, or listed beside one that it follows from, if the values agree.
- Each entry is reported at most once, against the first listed entry that swaps connect it to. If it agrees with that one, and that one equals its own negative, each is reported as having to be 0. Deleting the reported entries leaves no conflict.
- A broken identity is shown once for each combination of listed entries in its sum.
- A tensor with no `at` line for a point has no table there. An `at` line with no entries is a table of zeros.
- Upper and lower indices aren't told apart, except by what a tensor is named.
- `rewrite` gives an edited file the old writer's layout, which drops comments, zeros and entries that follow from others. So it refuses to save over its input.
- The new reader accepts a byte order mark, and an `=` with no spaces around it. The old one doesn't, and `compare` reports that as a difference.
- A file without its `end` line is refused, and so is a line with a control character other than a tab.
- There's no limit on sizes, apart from 52 letters for indices.
