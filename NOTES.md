# Notes

## Open questions
None.

## Rules that must always hold
1. Every expanded table obeys all its declared symmetries and identities exactly, so a component that is forced to equal its own negative is zero.
2. No listed value is changed or lost, and none is made up.
3. Conflicting entries are reported with the swaps that connect them. Entries that agree are never called a conflict, and an identity that holds is never called broken.
4. A file from the old writer is reproduced byte for byte.
5. The two readers are never said to agree when a component differs.
6. Every contracted component is exactly the sum that was written, and an index that's raised and then lowered gives back the same table.
7. An equation is said to hold at a point just when its sides are equal there at every index.
8. A comment never changes a component, and never hides or causes a contradiction. Nor does a comment or a tab change how the title or the coordinates on another line are read.

## Other rules
These are the rules that neither SPEC.md nor README.md gives.

**Reading a file**
- The new reader accepts a byte order mark, and an `=` with no spaces around it. The old one doesn't, and `compare` reports that as a difference.
- Values such as `+3`, `0.5` and `1e3`, and headers such as `ba = -ab` and `ab + -ba = 0`, are refused with their line, though the old reader accepts them.
- A file without its `end` line is refused. So is a line with a control character other than a tab, even in a comment.
- A line is read as if its comment weren't there, so one that's incomplete without it is refused, and an explanation cites a symmetry or an identity without it.

**Contradictions**
- If a file has any contradiction, no command prints, compares, contracts or saves any of its tables. The old writer refuses such tables too, so contradictions come from later edits.
- An entry may be repeated, or listed beside one that it follows from, if the values agree. One that has to equal its own negative may be listed only as zero.
- Each entry is reported at most once, against the first listed entry that swaps connect it to. If it agrees with that one, and that one equals its own negative, each is reported as having to be 0.
- An identity is checked, and never fills in a component. A broken one is shown once for each combination of listed entries in its terms. It isn't checked in a table that has a conflict, so mending a conflict may reveal a broken identity.

**Sums and equations**
- A minus sign may touch what follows it only in a fraction, as in `-1/2 S[]`. A tensor's name may start with `-` or `#`, or hold `=`. So `-R[a,b]` names the tensor `-R`, a `#` starts no comment, and an equation's `=` needs spaces.
- A factor has no spaces inside its brackets, and the letters in a `--stored` are all different.
- A term whose fraction is 0 still needs its tensors, and the metric if it moves an index.
- A metric is symmetric if its values are, whatever its header declares.
- A malformed sum, equation or option is refused before any file is read. A `--stored` or `--metric` that names a tensor that a file lacks is refused for that file, even when no sum needs it.
- If an equation is refused for one file, as for an unknown tensor, the other equations and files are still checked. The exit code is the highest that any of them gave.

**Output**
- `rewrite` gives an edited file the old writer's layout, which drops zeros and entries that follow from others, as well as comments. So it refuses to save over its input.
- A direction mark, a line separator or an invalid byte in a file's name is escaped as a control character is, but a backslash isn't. When a file can't be read or saved, the message spells an escape as `\u{1b}`.
- `check` writes a large count with commas, as in `holds at 1,000 of 1,000 points`.
