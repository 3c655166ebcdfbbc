// Lowers an index by one point's metric, or raises it by the exact inverse.
import ./formula { Height }
import ./fraction { Fraction }
import ./sparse { Sparse }
import ./swap { Index }

pub type Metric {
  pub readonly dimension: Size,
  pub readonly components: Sparse,
  pub readonly inverse: Sparse,
}

pub table Flaw | description: Str {
  unsymmetric  | "is unsymmetric"
  singular     | "has no inverse"
}

pub fn Metric.new(take components: Sparse, dimension: Size) -> Metric {
  for index, value in components.nonzero {
    if components.value([index[1], index[0]]) != value { fail Flaw.unsymmetric }
  }

  inverse = invert(components, dimension) else fail Flaw.singular
  Metric { dimension, components, inverse }
}

// Moves the index in one of a table's slots to this height, from the other.
pub fn Metric.moved(self, table: Sparse, slot: Size, height: Height) -> Sparse {
  match height {
    :lower => transformed(table, slot, @components, @dimension)
    :upper => transformed(table, slot, @inverse, @dimension)
  }
}

// Multiplies one slot of a table by a matrix.
fn transformed(table: Sparse, slot: Size, matrix: Sparse, dimension: Size) -> Sparse {
  var product = Sparse.zeros()
  for index in candidates(table, slot, matrix, dimension) {
    var sum = Fraction.zero()
    for column in 0..dimension {
      weight = matrix.nonzero.get([index[slot], column]) else continue
      value = table.nonzero.get(replaced(index, slot, column)) else continue
      sum = sum.plus(weight.times(value))
    }

    product.set(index, sum)
  }

  product
}

// Returns the indexes at which that product has a term that isn't zero.
fn candidates(table: Sparse, slot: Size, matrix: Sparse, dimension: Size) -> Set<Index> {
  var found = Set<Index>()
  for index, _ in table.nonzero {
    for row in 0..dimension {
      if matrix.nonzero.has([row, index[slot]]) { found.add(replaced(index, slot, row)) }
    }
  }

  found
}

fn replaced(index: [Size], slot: Size, coordinate: Size) -> Index {
  var changed = copy index
  changed[slot] = coordinate
  changed
}

// Uses Gauss-Jordan elimination on the matrix, with the identity written to its right.
fn invert(matrix: Sparse, dimension: Size) -> Sparse? {
  var rows = List.filled(dimension, List.filled(2 * dimension, Fraction.zero()))
  for index, value in matrix.nonzero { rows[index[0]][index[1]] = value }
  for row in 0..dimension { rows[row][dimension + row] = Fraction.one() }

  for column in 0..dimension {
    below = try rows[column..].find_where(row => not row[column].is_zero())
    rows.swap(column, column + below)
    clear_column(edit rows, column)
  }

  var inverse = Sparse.zeros()
  for row in 0..dimension {
    for column in 0..dimension { inverse.set([row, column], rows[row][dimension + column]) }
  }

  inverse
}

// Leaves a 1 on the diagonal, and zeros above and below it.
fn clear_column(edit rows: [List<Fraction>], column: Size) {
  scale = rows[column][column].reciprocal()
  pivot = rows[column].map(value => value.times(scale))
  for edit row in rows {
    multiple = row[column].negated()
    if multiple.is_zero() { continue }
    for at, value in pivot { row[at] = value.times(multiple).plus(row[at]) }
  }

  rows[column] = pivot
}
