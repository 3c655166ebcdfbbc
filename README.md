# Curvature component file reader

Reads a relativist's tensor files, restores the components that their symmetries leave out, and explains entries that contradict one another. All values are exact fractions, of any size. It replaces the Python reader in legacy/curvfile.py, which lets the last entry win. It calls that reader to compare components, and the old writer to write them back.

## Running it
Building needs Python 3.11 or later and a C compiler. Keep the folder main.foreign beside the program.

    stet build
    tmp/main check samples/kerr.curv                     # explain any contradictions
    tmp/main expand samples/kerr.curv                    # print the full tables; --nonzero skips zeros
    tmp/main compare samples/kerr.curv                   # compare with the old reader
    tmp/main rewrite samples/kerr.curv -o tmp/copy.curv  # write back; without -o, it prints

`check` and `compare` take any number of files. Here's what a wrong sign looks like:

    $ sed '28a [r,t,t,r] = -1/13' samples/kerr.curv > tmp/typo.curv
    $ tmp/main check tmp/typo.curv
    tmp/typo.curv:29: R at equator: two entries conflict
      line 28 says R[t,r,t,r] = -1/13
      so R[r,t,t,r] = 1/13, by abcd = -bacd on line 23
      but line 29 says R[r,t,t,r] = -1/13

Problems go to standard error. The exit code is 1 for a contradiction or a difference between the readers, 2 for a bad command line or an unreadable or malformed file, and 3 if `rewrite` couldn't write.

## The format
A file is UTF-8, and describes one spacetime. Its parts come in this order:

    curvature-components 1
    spacetime A sphere of radius 2, with x for the cosine of the polar angle
    coordinates x phi
    # A sample point has a name, and a value for each coordinate.
    point north 1/2 0

    # A tensor has a letter for each index, and then any symmetries and sum identities.
    tensor Riemann abcd
    symmetry abcd = -bacd
    symmetry abcd = cdab
    identity abcd + acdb + adbc = 0
    # It has a table for each point where it was sampled. What no entry leads to is zero.
    at north
      [x,phi,x,phi] = 4

    tensor RicciScalar
    at north
      [] = 1/2

    end

A symmetry may be any reordering of the letters, with or without a minus sign. An identity adds and subtracts reorderings. A name can't have a space, a comma or a square bracket.

## What's proved
For a table of any rank and dimension, with any symmetries and listed entries:
- The expanded table obeys every declared symmetry, at every index.
- A component is zero if any series of swaps makes it equal its own negative.
- Each listed entry keeps its value. Every other component follows from a listed one by declared swaps, or is zero.
- The swaps in a conflict are declared ones, and lead from its first entry to the second's index with a different value. No table at all could satisfy those entries, so it's never a false alarm.
- The check of a sum identity skips no index at which a term isn't zero, and reports only sums that it found not to be zero.
- The comparison finds no differences exactly when the two readings that it's given are equal.

## What's checked on every run
- A table is refused unless its sum identities hold.
- `rewrite` reads the old writer's output back, and passes it on only if it has the same headers and components.

## What's only tested
- Parsing, including turning a header's letters into a swap, and gathering a file's tables.
- Adding fractions and an identity's terms, and keeping fractions in lowest terms, which comparing them relies on.
- Printing tables, wording explanations, and all that's in Python or converted for it.
- That a file from the old writer is reproduced byte for byte. test/round_trip.py tries random files, large ones, and a Kerr black hole whose components samples/kerr.py computes from the metric.
