// The tables that sums are worked with, which store only the components that aren't zero.
import ./expansion { Table }
import ./fraction { Fraction, exact_is_faithful }
import ./rational { Rational }
import ./swap { Index }

pub type Sparse { pub readonly nonzero: Map<Index, Fraction> }
  claim every _, value in @nonzero { not value.is_zero() }

pub spec fn Sparse.exact(self, index: [Size]) -> Rational {
  @nonzero.get(index)?.exact() else Rational.zero()
}

pub fn Sparse.zeros() -> Sparse { Sparse { nonzero: Map() } }

pub fn Sparse.of(full: Table) -> Sparse {
  claim every index: Index { result.exact(index) == full.exact(index) }

  var table = Sparse.zeros()
  indexes = full.nonzero_indexes()
  for at, index in indexes {
    invariant every other: Index {
      table.exact(other)
        == if indexes[..at].has(other) { full.value(other).exact() } else { Rational.zero() }
    }

    table.set(index, full.value(index))
  }

  table
}

pub fn Sparse.value(self, index: [Size]) -> Fraction {
  claim result.exact() == @exact(index)

  @nonzero.get(index) else Fraction.zero()
}

pub fn Sparse.set(edit self, take index: Index, take value: Fraction) {
  claim @exact(old index) == (old value).exact()
  claim every other: Index {
    other == old index or @exact(other) == (old self).exact(other)
  }

  if value.is_zero() { _ = @nonzero.swap_remove(index) } else { @nonzero.put(index, value) }
}

// Adds a multiple of another table.
pub fn Sparse.add(edit self, multiple: Fraction, other: Sparse) {
  claim every index: Index {
    @exact(index) == (old self).exact(index).plus(multiple.exact().times(other.exact(index)))
  } by {
    rational.units(multiple.exact())
    rational.units((old self).exact(index))
  }

  for index, value in other.nonzero {
    invariant every each: Index {
      before = (old self).exact(each)
      is_done = other.nonzero.has(each) and not _rest.has(each)
      @exact(each)
        == if is_done { before.plus(multiple.exact().times(other.exact(each))) } else { before }
    }

    @set(index, @value(index).plus(multiple.times(value)))
  }
}

// Returns the indexes at which the two tables differ, each once.
pub fn Sparse.differences(self, other: Sparse) -> List<Index> {
  claim every index: Index { result.has(index) == (@exact(index) != other.exact(index)) } by {
    exact_is_faithful(other.value(index), @value(index))
  }

  @nonzero.keys().filter(index => @value(index) != other.value(index))
    + other.nonzero.keys().filter(index => not @nonzero.has(index))
}
