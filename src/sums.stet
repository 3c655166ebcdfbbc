// Checks a sum identity, such as abcd + acdb + adbc = 0, against a full table.
import ./expansion { Table }
import ./fraction { Fraction }
import ./swap { Index, Swap }

// Adds up the terms, with the tensor's letters standing for the coordinates in `index`.
pub fn total(terms: [Swap], full: Table, index: Index) -> Fraction {
  claim result.is_zero()
    or any term in terms { not full.value(term.image(index, :forward)).is_zero() }

  var sum = Fraction.zero()
  for term in terms {
    sum = sum.plus(full.value(term.reordered(index, :forward)).negated_if(term.negates))
  }

  sum
}

// Returns indexes at which the terms don't add up to zero. One wrong entry breaks many reorderings
// of the same sum, so there's just one index for each set of listed entries that's involved.
pub fn broken_at(terms: [Swap], full: Table) -> List<Index> {
  claim every index in result { not total(terms, full, index).is_zero() }
  claim if result.is_empty() {
    every index: Index {
      if total(terms, full, index) returns sum { sum.is_zero() }
    }
  }

  var broken = List<Index>(), reported = Set<List<Size>>()
  suspects = candidates(terms, full)
  for index in suspects {
    invariant broken.is_empty() == reported.is_empty()
    invariant if broken.is_empty() {
      every done in suspects { _rest.has(done) or total(terms, full, done).is_zero() }
    }

    if total(terms, full, index).is_zero() { continue }

    sources = terms.filter_map(term => full.source(term.reordered(index, :forward))).sorted()
    if reported.add(sources) { broken.push(index) }
  }

  broken
}

// Returns the indexes at which some term isn't zero. In a sparse table, those are few.
fn candidates(terms: [Swap], full: Table) -> Set<Index> {
  claim every term in terms {
    every index: Index {
      result.has(index) or full.value(term.image(index, :forward)).is_zero()
    }
  }

  var found = Set<Index>()
  nonzero = full.nonzero_indexes()
  for at, term in terms {
    invariant every done in terms[..at] {
      every index in nonzero { found.has(done.image(index, :backward)) }
    }

    found.extend(nonzero.map(index => term.reordered(index, :backward)))
  }

  prove every term in terms {
    every index: Index {
      found.has(index) or full.value(term.image(index, :forward)).is_zero()
    }
  } by {
    term.is_reversible(index, :forward)
  }

  found
}
