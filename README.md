# Curvature component file reader

Reads a relativist's tensor files, restores the components that their symmetries leave out, and explains entries that contradict one another. It also contracts tensors with the metric, and checks equations between them. All values are exact fractions, of any size. It replaces the Python reader in legacy/curvfile.py, which lets the last entry win. It calls that reader to compare components, and the old writer to write them back.

## Running it
Building needs Python 3.11 or later and a C compiler. Keep the folder main.foreign beside the program.

    stet build
    tmp/main check samples/kerr.curv                     # explain any contradictions
    tmp/main expand samples/kerr.curv                    # print the full tables; --nonzero skips zeros
    tmp/main contract samples/kerr.curv 'R[^c,a,c,b]'    # print a sum; --nonzero skips zeros
    tmp/main compare samples/kerr.curv                   # compare with the old reader
    tmp/main rewrite samples/kerr.curv -o tmp/copy.curv  # write back; without -o, it prints

`check` and `compare` take any number of files. Here's what a wrong sign looks like:

    $ sed '28a [r,t,t,r] = -1/13' samples/kerr.curv > tmp/typo.curv
    $ tmp/main check tmp/typo.curv
    tmp/typo.curv:29: R at equator: two entries conflict
      line 28 says R[t,r,t,r] = -1/13
      so R[r,t,t,r] = 1/13, by abcd = -bacd on line 23
      but line 29 says R[r,t,t,r] = -1/13

Problems go to standard error. The exit code is 1 for a contradiction, an equation that fails, a metric that's unsymmetric or has no inverse, or a difference between the readers. It's 2 for a bad command line, an unreadable or malformed file, or a sum that doesn't fit the file or has no point to be worked at, and 3 if `rewrite` couldn't write. It's 101 if another command's output was lost, as on a full disk, or if Python crashed, and 141 after a closed pipe.

A control character in a file's name is escaped on both outputs, as in `\x1b`, `\x0a` and `\x09`.

## Sums and equations
`contract` prints every component of a sum, at each point:

    $ tmp/main contract samples/kerr.curv 'R[a,b,c,d] R[^a,^b,^c,^d]'
    equator: [] = 16/243
    north: [] = 39648559104/75418890625

`check` takes any number of equations. They catch typos that conflict with no other entry:

    $ sed 's|-1952/195|1952/195|' samples/kerr.curv > tmp/typo.curv
    $ tmp/main check tmp/typo.curv samples/kerr.curv --equation 'R[^a,b,a,d] = 0'
    tmp/typo.curv: equation 1: fails at north: 2 components differ, first at [r,r], where the left is 15616/4225 and the right is 0
    samples/kerr.curv: no contradictions in 4 tables
    samples/kerr.curv: equation 1 holds at 2 of 2 points

- **A sum** is terms joined by `+` or `-`, perhaps after a first `-`. A term is a fraction, factors, or a fraction and then factors. Spaces separate all of these, as in `R[^c,a,c,b] - 1/2 S[] g[a,b]`.
- **A factor** has a letter for each index, and `^` marks an upper one. In a term, a letter appears once and is free, or once upper and once lower and is summed. A result's slots are its free letters, from a to z and then A to Z.
- **All terms and both sides** have the same free letters at the same heights, but the right side may be just `0`.
- **Tables hold lower indices,** unless an option such as `--stored 'R[^a,b,c,d]'` says otherwise. That may be given once for each tensor but the metric.
- **The metric** is `g`, or the tensor that `--metric NAME` names. It's needed only where a factor's height differs from the stored one, and then it has to be symmetric and have an inverse, even if it only lowers. Otherwise it's a tensor like any other.
- **A point is skipped,** and named on standard error, if a tensor that's needed has no table there. If any other point fails, that file prints nothing on standard output.

The Kretschmann scalar above takes about 2 seconds at 1,000 Kerr points. `R[a,b,^c,^d] R[c,d,^e,^f] R[e,f,^a,^b]` takes 0.2 seconds at a point of a ten-dimensional sphere.

A large, sparse table's summed indices are raised or lowered on the smaller factor, so it doesn't matter which one has the `^`. In nine dimensions, the Hodge dual `1/120 eps[a,b,c,d,^e,^f,^g,^h,^i] F[e,f,g,h,i]` takes under a second and 0.2 GB. Two Levi-Civita tensors with four free indices each take about 4 seconds with a flat metric.

## The format
A file is UTF-8, and describes one spacetime. Its parts come in this order:

    curvature-components 1
    spacetime A sphere of radius 2, with x for the cosine of the polar angle
    coordinates x phi
    # A sample point has a name, and a value for each coordinate.
    point north 1/2 0

    # A tensor has a letter for each index, and then any symmetries and sum identities.
    tensor Riemann abcd
    symmetry abcd = -bacd
    symmetry abcd = cdab
    identity abcd + acdb + adbc = 0
    # It has a table for each point where it was sampled. What no entry leads to is zero.
    at north
      [x,phi,x,phi] = 4  # checked by hand

    tensor RicciScalar
    at north
      [] = 1/2

    end

A symmetry may be any reordering of the letters, with or without a minus sign. An identity adds and subtracts reorderings. Neither can state a trace, so check those with an equation. A name can't have a space, a comma or a square bracket. A title with a tab inside it can't be rewritten, though the other commands accept it.

A comment has a line of its own, or ends any line. There it's a space or a tab, then `#`, then any text. A `#` that touches what's before it starts no comment, so `= 4#checked` is refused. `rewrite` drops all comments. The old reader knows only those that have their own line, so `compare` reports any other that it trips on.

The old writer allows `#` in names and titles, and its files are still read as it meant them. A `#` always starts a comment if there's a tab among the blanks just before it. Otherwise it starts none in these places:
- **Anywhere in the title,** whatever the rest of the file holds. So `Kerr  # from Visser` is all title.
- **A point's or a tensor's name,** one space after `point`, `tensor` or `at`, as in `point #1 0 0`. So `tensor # ab` declares a tensor named `#`.
- **A coordinate's name,** as in `coordinates t #x`, if each name follows a single space and the first point has a value for each.
- **The coordinates of a file with no point,** if they're valid, distinct names with single spaces, once a comment that follows a tab is taken off. If they aren't, the first `#` after a blank starts a comment.

So `#SI` after the coordinates can be read as one of them, if the file has no point or its first point has a value too many. Put a tab before such a comment.

## What's proved
The proofs hold for any rank, dimension, symmetries and entries. Most start from the headers, entries and terms that were read, and all stop before the words that are printed. They rely on the claims of Stet's libraries, and don't show that a run ends, fits in memory or can't panic.

**Tables**
- Every command works from one full table for each table that the parser read, and from no others.
- Each table obeys every declared symmetry and sum identity exactly, at every index.
- A component is zero if any series of swaps makes it equal its own negative.
- Each listed entry keeps its value. Every other component follows from a listed one by declared swaps, or is zero.

**Contradictions**
- A file is called contradictory only if one of its tables can't meet those rules, and then at least one contradiction is found.
- Each step of a conflict's explanation follows from the one before by a declared symmetry. The steps lead from the first entry to the second's index, and give a different value there.
- An identity is called broken only at an index where its terms don't add up to zero.

**Sums and equations**
- Every component that's worked out is exactly the sum that was written, as src/meaning.stet defines it: each term's factors, at their heights, multiplied and added up over every coordinate for each summed letter.
- In an accepted sum, the summed letters are just those that a term has both upper and lower. The rest are free, are the same in every term and on both sides, and are in order.
- An index is lowered by the metric's table at that point, and raised by its exact inverse. An index that's raised and then lowered, or lowered and then raised, gives back the same table.
- The test of a metric's symmetry fails just when the metric is unsymmetric.
- An equation is found to hold at a point just when its sides are equal there at every index.
- An equation passes just when it holds at every point that's worked, and no metric was refused. `check` says that a file is sound only if none of its equations failed.
- A point is worked only if every needed tensor has a table there, and skipped only if one doesn't.
- If the metric is refused at any point, `contract` prints no component.

The points that are worked, skipped or refused add up to the number in the file. That none is left out or taken twice is only tested.

**Fractions and letters**
- A fraction is read as the number that its digits spell, and its own text reads back as the same number.
- Sums, products, negatives and reciprocals are exact. Fractions are in lowest terms, and two compare as equal just when they're the same number.
- A term such as `-bacd` becomes the swap that its letters spell, with its sign.
- In a parsed file, no two tensors share a name, and every entry has one declared coordinate for each of its tensor's letters.

**Comments**
- Removing comments keeps every line in its place, and takes from it only an ending that starts with `#`, at the line's start or after a space or a tab.
- Entries, symmetries and identities lose all of their comments.
- The title's line is cut at the first `#` that has a tab among the blanks just before it, and nowhere else, whatever the other lines hold.

**The old Python code**
- `compare` and `rewrite` work from a copy of what was read. It has the title, the coordinates and every point, header, table and nonzero component, and nothing else.
- `compare` says that the readers agree only if that copy equals the old reader's answer for the same text. The comparison finds no differences exactly when they're equal.
- `rewrite` saves only the text that it has read back and checked, as below, and only after checking that `--out` isn't its input.

## What's checked on every run
- A table is refused unless its sum identities hold. That check is proved, as above.
- A metric's inverse is multiplied by the metric, and the program panics unless that gives the identity. The proofs about inverses rest on that check.
- Before tables are multiplied, the program panics unless each component has one of the file's coordinates in each slot. The proof about sums rests on that check.
- `rewrite` reads the old writer's output back, and passes it on only if it has the same headers and components. It's proved that no changed, lost or added table gets through that check, but not that the old writer ever passes it.

## What's only tested
- The rest of parsing: which lines are accepted, splitting a symmetry or an identity into terms, looking up coordinates, and that no line is dropped.
- Telling a comment from a `#` in a name, and that the parser reads just what's left of each line. So it's only tested that a comment never changes a component or another line's coordinates, or hides or causes a contradiction. test/round_trip.py adds comments to random files, with and without contradictions, and expects the same output.
- Splitting a sum into terms, signs and factors, reading `--metric` and `--stored`, looking up an index's stored height, deciding whether the metric is needed, and which sums and options are refused.
- Collecting a sum's factors, and that the commands hand the right sum, file and options to the proved code.
- That a metric is refused only if it's needed and is unsymmetric or has no inverse, and that the right reason and point are named.
- The order of the points, and the count, index and values that are shown when an equation fails. test/contraction.py compares `contract` and `check --equation` with a slow model in Python, on random files and sums, and runs the four large cases above.
- How long a sum takes, and how much memory it needs.
- Wording explanations, and the line numbers in them. src/explain.tests checks each printed step of a conflict against the equation that it cites.
- That all the conflicts are reported, so that deleting the reported entries leaves none, and that no entry is reported twice. Likewise every broken sum, in a table that has no conflicts.
- That memory is in proportion to the number of components, however many swaps apart they are.
- Printing tables, escaping files' names, saving files and exit codes.
- All that's in Python, including the conversions in src/old_python.py.
- That a file from the old writer is reproduced byte for byte. test/round_trip.py tries random files, large ones, and a Kerr black hole whose components samples/kerr.py computes from the metric.
