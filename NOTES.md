# Notes

## Open questions
- **Is this the real format?** SPEC.md gives no sample file, so the format and the old Python code in legacy/ were both designed here.
- **Is a component zero if no swap leads to it from a listed entry?** We say yes, as printed tables of curvature do, and the old writer leaves zeros out.
- **May a sum identity fill in a component?** We say no, since SPEC.md only omits what swaps can restore. Identities are checked, and a file that relies on one to supply a value is reported as breaking it.
- **What if a file gives a value other than zero to an entry that has to equal its own negative?** We report a contradiction, and don't quietly replace the value with zero.
- **Are traces sum identities?** We say no. An identity adds and subtracts reorderings of all the indices, as the first Bianchi identity does. A trace would need the metric.
- **Who writes the files?** SPEC.md has the command take over reading, so it hands its full tables to the old writer to write them back.

## Rules that must always hold
1. Every expanded table obeys all its declared symmetries and sum identities exactly.
2. An entry that is forced to equal its own negative is zero.
3. No value that I listed is changed or lost, and none is made up.
4. Conflicting entries are reported with the swaps that connect them, and entries that agree are never called a conflict.
5. A file from the old writer is reproduced byte for byte.
6. I'm never told that the two readers agree when a component differs.
