# Curvature component file reader

This program reads a physicist's catalog of curved spacetimes. Each file holds tensors, which are tables of exact fractions at sample points, and leaves out the components that follow from others by symmetry. The program restores the full tables, and explains any entries that contradict one another. It can also contract tensors with the metric, and check equations between them.

It replaces the Python reader in legacy/curvfile.py, which lets the last of two conflicting entries win.

## A first example
Run these commands from the project's top folder. Building needs Stet, Python 3.11 or later, and a C compiler. It writes the program to tmp/main, and the folder tmp/main.foreign has to stay beside it.

    stet build

This small file lists one component of an antisymmetric tensor `F`, at one point `p`:

```sh
cat > tmp/field.curv <<'END'
curvature-components 1
spacetime A field
coordinates t x
point p 0 0

tensor F ab
symmetry ab = -ba
at p
  [t,x] = 1/2

end
END
```

`expand` prints the full table. The symmetry gives `F[x,t]`, and a component that no entry leads to is zero.

    $ tmp/main expand tmp/field.curv
    p: F[t,t] = 0
    p: F[t,x] = 1/2
    p: F[x,t] = -1/2
    p: F[x,x] = 0

If you add an entry with the wrong sign, `check` shows the swaps that connect it to the first:

    $ sed '9a [x,t] = 1/2' tmp/field.curv > tmp/typo.curv
    $ tmp/main check tmp/typo.curv
    tmp/typo.curv:10: F at p: two entries conflict
      line 9 says F[t,x] = 1/2
      so F[x,t] = -1/2, by ab = -ba on line 7
      but line 10 says F[x,t] = 1/2

## The commands
- `expand FILE` prints the full tables. With `--nonzero`, it leaves out the zeros.
- `check FILE...` explains any contradictions. It also checks each equation that you give with `--equation`, and without one it doesn't examine the metric.
- `contract FILE SUM` prints the components of a sum. It takes `--nonzero` too.
- `compare FILE...` reads each file with the old Python reader as well, and reports any differences.
- `rewrite FILE` writes the tables back with the old Python writer. It prints the text, or saves it to the file that `--out` or `-o` names.

Problems go to standard error. A control character in a file's name is escaped on both outputs, as in `\x1b`, `\x0a` and `\x09`.

| Exit code | Meaning |
|-|-|
| 0 | The command succeeded, though it may have skipped points. |
| 1 | A file has a contradiction, an equation fails, a metric is unsymmetric or has no inverse, or the two readers differ. |
| 2 | The command line is wrong, a file is unreadable or malformed, or a sum doesn't fit the file or has no point to be worked at. |
| 3 | `rewrite` couldn't write. |
| 101 | Another command's output was lost, as on a full disk, or Python crashed. |
| 102 | Memory ran out. |
| 141 | The output's pipe was closed. |

There's no limit on sizes, apart from 52 letters for indices. But every command holds all the components that follow from a file's entries in memory. That takes 0.8 GB for a fully antisymmetric tensor of rank 10, even if your sum doesn't use it.

## The format
A file is UTF-8, and describes one spacetime. Its parts come in this order:

    curvature-components 1
    spacetime A sphere of radius 2, with x for the cosine of the polar angle
    coordinates x phi
    # A sample point has a name, and a value for each coordinate.
    point north 1/2 0

    # A tensor has a letter for each index, and then any symmetries and identities.
    tensor Riemann abcd
    symmetry abcd = -bacd
    symmetry abcd = cdab
    identity abcd + acdb + adbc = 0
    # It has a table for each point where it was sampled. What no entry leads to is zero.
    at north
      [x,phi,x,phi] = 4  # checked by hand

    tensor RicciScalar
    at north
      [] = 1/2

    end

A tensor has no table at a point for which it has no `at` line, while an `at` line with no entries is a table of zeros.

A symmetry may be any reordering of the letters, with or without a minus sign. An identity adds and subtracts reorderings. Neither can state a trace, so check those with an equation. A name can't have a space, a comma or a square bracket. A title with a tab inside it can't be rewritten, though the other commands accept it.

### Comments
A comment has a line of its own, or ends any line. There it's a space or a tab, then `#`, then any text. A `#` that touches what's before it starts no comment, so `= 4#checked` is refused. `rewrite` drops all comments. The old reader knows only those that have their own line, so `compare` reports any other that it trips on.

The old writer allows `#` in names and titles, and its files are still read as it meant them. A `#` always starts a comment if there's a tab among the blanks just before it. Otherwise it starts none in these places:
- **Anywhere in the title,** whatever the rest of the file holds. So `Kerr  # from Visser` is all title.
- **A point's or a tensor's name,** one space after `point`, `tensor` or `at`, as in `point #1 0 0`. So `tensor # ab` declares a tensor named `#`.
- **A coordinate's name,** as in `coordinates t #x`, if each name follows a single space and the first point has a value for each.
- **The coordinates of a file with no point,** if they're valid, distinct names with single spaces, once a comment that follows a tab is taken off. If they aren't, the first `#` after a blank starts a comment.

So `#SI` after the coordinates can be read as one of them, if the file has no point or its first point has a value too many. Put a tab before such a comment.

## Sums and equations
The file samples/kerr.curv holds the metric `g` and Riemann's tensor `R` of a rotating black hole, at two points. `contract` prints every component of a sum at each point. This sum is the Kretschmann scalar:

    $ tmp/main contract samples/kerr.curv 'R[a,b,c,d] R[^a,^b,^c,^d]'
    equator: [] = 16/243
    north: [] = 39648559104/75418890625

An equation can catch a typo that conflicts with no other entry. This one says that the spacetime is a vacuum:

    $ sed 's|-1952/195|1952/195|' samples/kerr.curv > tmp/typo.curv
    $ tmp/main check tmp/typo.curv samples/kerr.curv --equation 'R[^a,b,a,d] = 0'
    tmp/typo.curv: equation 1: fails at north: 2 components differ, first at [r,r], where the left is 15616/4225 and the right is 0
    samples/kerr.curv: no contradictions in 4 tables
    samples/kerr.curv: equation 1 holds at 2 of 2 points

- **A sum** is terms joined by `+` or `-`, perhaps after a first `-`. A term is a fraction, factors, or a fraction and then factors. Spaces separate all of these, as in `R[^c,a,c,b] - 1/2 S[] g[a,b]`.
- **A factor** has a letter for each index, and `^` marks an upper one. Whether an index is upper or lower is its height. In a term, a letter appears once and is free, or once upper and once lower and is summed. A result's indices are its free letters, from a to z and then A to Z.
- **All terms and both sides** have the same free letters at the same heights, unless the right side is spelled just `0`.
- **The metric** is `g`, or the tensor that `--metric NAME` names. It's needed only where a factor's height differs from the stored one, and then it has to be symmetric and have an inverse, even if it only lowers. Otherwise it's a tensor like any other.

If an equation fails at any point, or a needed metric is refused at one, that file prints nothing on standard output.

### A skipped point doesn't fail an equation
A point is skipped if a tensor that's needed has no table there. The point is named on standard error, and `check` says that the equation holds at, say, `1 of 2 points`. It still exits with 0, so a script that reads only the exit code will miss a typo at that point. If every point is skipped, it exits with 2.

### Forgetting `--stored` gives another number, with no warning
A file doesn't say which of its indices are upper, so the program takes them all as lower. If a tensor's tables have upper indices, say so with an option such as `--stored 'R[^a,b,c,d]'`. You may give one for each tensor but the metric, and `check` applies it to all its files.

Suppose that the table of `v` in this file has an upper index. Both commands succeed, but only the first gives the square of its length:

```sh
cat > tmp/line.curv <<'END'
curvature-components 1
spacetime A line
coordinates x
point p 0
tensor g ab
at p
  [x,x] = 4
tensor v a
at p
  [x] = 1
end
END
```

    $ tmp/main contract tmp/line.curv 'v[a] v[^a]' --stored 'v[^a]'
    p: [] = 4
    $ tmp/main contract tmp/line.curv 'v[a] v[^a]'
    p: [] = 1/4

### How long sums take
The Kretschmann scalar above takes a second or two at 1,000 Kerr points. `R[a,b,^c,^d] R[c,d,^e,^f] R[e,f,^a,^b]` takes about 0.2 seconds at a point of a ten-dimensional sphere.

A large, sparse table's summed indices are raised or lowered on the smaller factor, so it doesn't matter which one has the `^`. In nine dimensions, the Hodge dual `1/120 eps[a,b,c,d,^e,^f,^g,^h,^i] F[e,f,g,h,i]` takes about a second and 0.2 GB. Two Levi-Civita tensors with four free indices each take from 4 to 11 seconds with a flat metric, depending on the machine.

## What's proved
Stet's compiler proves the statements below, and `stet prove --thorough` checks them again. They hold for any rank, dimension, symmetries and entries. Most start from the headers, entries and terms that were read, and all stop before the words that are printed. They rely on the claims of Stet's libraries, and don't show that a run ends, fits in memory or can't panic.

**Tables**
- Every command works from one full table for each table that the parser read, and from no others.
- Each table obeys every declared symmetry and identity exactly, at every index.
- A component is zero if any series of swaps makes it equal its own negative.
- Each listed entry keeps its value. Every other component follows from a listed one by declared swaps, or is zero.

**Contradictions**
- A file is called contradictory only if one of its tables can't meet those rules, and then at least one contradiction is found.
- Each step of a conflict's explanation follows from the one before by a declared symmetry. The steps lead from the first entry to the second's index, and give a different value there.
- An identity is called broken only at an index where its terms don't add up to zero.

**Sums and equations**
- Every component that's worked out is exactly the sum that was written, as src/meaning.stet defines it: each term's factors, at their heights, multiplied and added up over every coordinate for each summed letter.
- In an accepted sum, the summed letters are just those that a term has both upper and lower. The rest are free, are the same in every term and on both sides, and are in order.
- An index is lowered by the metric's table at that point, and raised by its exact inverse.
- Raising and lowering undo each other. If a sum such as `T[a,^b,c]` does nothing but move one index, and its result is stored as another tensor, then the sum that moves that index back gives the first table again.
- The test of a metric's symmetry fails just when the metric is unsymmetric.
- An equation is found to hold at a point just when its sides are equal there at every index.
- An equation passes just when it holds at every point that's worked, and no metric was refused. `check` says that a file is sound only if none of its equations failed.
- A point is worked only if every needed tensor has a table there, and skipped only if one doesn't.
- If the metric is refused at any point, `contract` prints no component.

The points that are worked, skipped or refused add up to the number in the file. That none is left out or taken twice is only tested.

**Fractions and letters**
- A fraction is read as the number that its digits spell, and its own text reads back as the same number.
- Sums, products, negatives and reciprocals are exact. Fractions are in lowest terms, and two compare as equal just when they're the same number.
- A term such as `-bacd` becomes the swap that its letters spell, with its sign.
- In a parsed file, no two tensors share a name, and every entry has one declared coordinate for each of its tensor's letters.

**Comments**
- Removing comments keeps every line in its place, and takes from it only an ending that starts with `#`, at the line's start or after a space or a tab.
- Entries, symmetries and identities lose all of their comments.
- The title's line is cut at the first `#` that has a tab among the blanks just before it, and nowhere else, whatever the other lines hold.

**The old Python code**
- `compare` and `rewrite` work from a copy of what was read. It has the title, the coordinates and every point, header, table and nonzero component, and nothing else.
- `compare` says that the readers agree only if that copy equals the old reader's answer for the same text. The comparison finds no differences exactly when they're equal.
- `rewrite` saves only the text that it has read back and checked, as below, and only after checking that `--out` isn't its input.

## What's checked on every run
- A table is refused unless its identities hold. That check is proved, as above.
- A metric's inverse is multiplied by the metric, and the program panics unless that gives the identity. The proofs about inverses rest on that check.
- Before tables are multiplied, the program panics unless each component has one of the file's coordinates in each slot. The proof about sums rests on that check.
- `rewrite` reads the old writer's output back, and passes it on only if it has the same headers and components. It's proved that no changed, lost or added table gets through that check, but not that the old writer ever passes it.

## What's only tested
`stet test --thorough --scripts` runs all the tests. Each module's are beside it in src/, those in src/commands/ run whole commands, and the scripts in test/ run the built program. Nothing below is proved.

**Reading**
- Tests cover the rest of parsing: which lines are accepted, how a symmetry or an identity is split into terms, how coordinates are looked up, and that no line is dropped.
- They check that a comment is told from a `#` in a name, and that the parser reads just what's left of each line. So it's only tested that a comment never changes a component or another line's coordinates, or hides or causes a contradiction. test/round_trip.py adds comments to random files, and expects the same output.

**Contradictions**
- Tests check the wording of explanations, and the line numbers in them. src/explain.tests checks each printed step of a conflict against the equation that it cites.
- They check that all the conflicts are reported, so that deleting the reported entries leaves none, and that no entry is reported twice. They check the same of broken identities, in a table that has no conflicts.

**Sums and equations**
- Tests cover how a sum is split into terms, signs and factors, how `--metric` and `--stored` are read, and which sums and options are refused.
- They cover collecting a sum's factors, looking up an index's stored height, and deciding whether the metric is needed. They check that the commands hand the right sum, file and options to the proved code.
- They check that a metric is refused only if it's needed and is unsymmetric or has no inverse, and that the right reason and point are named.
- They check the order of the points, and the count, index and values that are shown when an equation fails. test/contraction.py compares `contract` and `check --equation` with a slow model in Python, on random files and sums.

**Output, size and Python**
- Tests cover printing tables, escaping files' names, saving files and choosing exit codes.
- They check that a table's memory is in proportion to its components, however many swaps apart those are. They also limit the time and memory of some large sums, and test/contraction.py runs the four that are timed above.
- All that's in Python is only tested, including the conversions in src/old_python.py.
- test/round_trip.py checks that a file from the old writer is reproduced byte for byte. It tries random files, large ones, and a Kerr black hole whose components samples/kerr.py computes from the metric.
