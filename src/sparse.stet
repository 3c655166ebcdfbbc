// The tables that sums are worked with, which store only the components that aren't zero.
import ./expansion { Table }
import ./fraction { Fraction }
import ./swap { Index }

pub type Sparse { pub readonly nonzero: Map<Index, Fraction> }
  claim every _, value in @nonzero { not value.is_zero() }

pub fn Sparse.zeros() -> Sparse { Sparse { nonzero: Map() } }

pub fn Sparse.of(full: Table) -> Sparse {
  var table = Sparse.zeros()
  for index in full.nonzero_indexes() { table.set(index, full.value(index)) }
  table
}

pub fn Sparse.value(self, index: [Size]) -> Fraction { @nonzero.get(index) else Fraction.zero() }

pub fn Sparse.set(edit self, take index: Index, take value: Fraction) {
  if value.is_zero() { _ = @nonzero.swap_remove(index) } else { @nonzero.put(index, value) }
}

// Adds a multiple of another table.
pub fn Sparse.add(edit self, multiple: Fraction, other: Sparse) {
  for index, value in other.nonzero { @set(index, @value(index).plus(multiple.times(value))) }
}

// Returns the indexes at which the two tables differ, each once.
pub fn Sparse.differences(self, other: Sparse) -> List<Index> {
  @nonzero.keys().filter(index => @value(index) != other.value(index))
    + other.nonzero.keys().filter(index => not @nonzero.has(index))
}
