// Checks a header's identity, such as abcd + acdb + adbc = 0, against a full table.
import ./expansion { Table }
import ./fraction { Fraction }
import ./rational { Rational }
import ./swap { Index, Swap }

// What the terms add up to, with the tensor's letters standing for the coordinates in `index`.
pub spec fn exact_left_side(terms: [Swap], full: Table, index: [Size]) -> Rational {
  claim result == Rational.zero()
    or any term in terms { full.exact(term.image(index, :forward)) != Rational.zero() }

  last = terms.last() else return Rational.zero()
  value = full.exact(last.image(index, :forward)).negated_if(last.negates)
  exact_left_side(terms[..terms.size - 1], full, index).plus(value)
}

pub spec fn add_up_to_zero(terms: [Swap], full: Table) -> Bool {
  every index: Index { exact_left_side(terms, full, index) == Rational.zero() }
}

pub proof fn same_table_same_side(terms: [Swap], first: Table, second: Table, index: Index) {
  require first.agrees_with(second)
  claim exact_left_side(terms, first, index) == exact_left_side(terms, second, index)

  if terms.last() is some(last) {
    same_table_same_side(terms[..terms.size - 1], first, second, index)
    prove first.exact(last.image(index, :forward)) == second.exact(last.image(index, :forward))
  }
}

pub fn left_side(terms: [Swap], full: Table, index: Index) -> Fraction {
  claim result.exact() == exact_left_side(terms, full, index)

  var total = Fraction.zero()
  for at, term in terms {
    invariant total.exact() == exact_left_side(terms[..at], full, index)

    total = total.plus(full.value(term.reordered(index, :forward)).negated_if(term.negates))
  }

  total
}

// Returns indexes at which the terms don't add up to zero. One wrong entry breaks many reorderings
// of the same sum, so there's just one index for each set of listed entries that's involved.
pub fn broken_at(terms: [Swap], full: Table) -> List<Index> {
  claim every index in result { exact_left_side(terms, full, index) != Rational.zero() }
  claim result.is_empty() == add_up_to_zero(terms, full)

  var broken = List<Index>(), reported = Set<List<Size>>()
  suspects = candidates(terms, full)
  for index in suspects {
    invariant broken.is_empty() == reported.is_empty()
    invariant if broken.is_empty() {
      every done in suspects {
        _rest.has(done) or exact_left_side(terms, full, done) == Rational.zero()
      }
    }

    if left_side(terms, full, index).is_zero() { continue }

    sources = terms.filter_map(term => full.source(term.reordered(index, :forward))).sorted()
    if reported.add(sources) { broken.push(index) }
  }

  broken
}

// Returns the indexes at which some term isn't zero. In a sparse table, those are few.
fn candidates(terms: [Swap], full: Table) -> Set<Index> {
  claim every term in terms {
    every index: Index {
      result.has(index) or full.value(term.image(index, :forward)).is_zero()
    }
  }

  var found = Set<Index>()
  nonzero = full.nonzero_indexes()
  for at, term in terms {
    invariant every done in terms[..at] {
      every index in nonzero { found.has(done.image(index, :backward)) }
    }

    found.extend(nonzero.map(index => term.reordered(index, :backward)))
  }

  prove every term in terms {
    every index: Index {
      found.has(index) or full.value(term.image(index, :forward)).is_zero()
    }
  } by {
    term.is_reversible(index, :forward)
  }

  found
}
