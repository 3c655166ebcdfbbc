// One point's metric, which lowers an index, and its exact inverse, which raises one.
part proofs/metric

import ./formula { Height }
import ./fraction { Fraction }
import ./rational { Rational, total }
import ./sparse { Sparse }

pub type Metric {
  pub readonly dimension: Size,
  pub readonly components: Sparse,
  pub readonly inverse: Sparse,
}
  claim is_symmetric(@components, @dimension)
  claim undoes(@components, @inverse, @dimension) and undoes(@inverse, @components, @dimension)

spec fn is_symmetric(matrix: Sparse, dimension: Size) -> Bool {
  every row in 0..dimension {
    every column in 0..row { matrix.exact([row, column]) == matrix.exact([column, row]) }
  }
}

// The product of the two matrices is the identity.
spec fn undoes(first: Sparse, second: Sparse, dimension: Size) -> Bool {
  opaque
  every row in 0..dimension {
    every column in 0..dimension {
      product_at(first, second, dimension, row, column) == delta(row, column)
    }
  }
}

spec fn delta(row: Int, column: Int) -> Rational {
  if row == column { Rational.one() } else { Rational.zero() }
}

spec fn product_at(
  first: Sparse,
  second: Sparse,
  dimension: Size,
  row: Size,
  column: Size,
) -> Rational {
  opaque
  total(dimension, middle => first.exact([row, middle]).times(second.exact([middle, column])))
}

pub spec fn Metric.matrix(self, height: Height) -> Sparse {
  match height {
    :lower => @components
    :upper => @inverse
  }
}

pub table Flaw | description: Str {
  unsymmetric  | "is unsymmetric"
  singular     | "has no inverse"
}

pub fn Metric.new(take components: Sparse, dimension: Size) -> Metric {
  claim if succeeds {
    identical(result.components, old components) and result.dimension == dimension
  }

  claim (fails :unsymmetric) == not is_symmetric(old components, dimension)

  for row in 0..dimension {
    for column in 0..row {
      (below, above) = (components.value([row, column]), components.value([column, row]))
      proof fraction.exact_is_faithful(below, above)
      if below != above { fail Flaw.unsymmetric }
    }
  }

  // Nothing is proved of the elimination, so its answer is checked.
  inverse = invert(components, dimension) else fail Flaw.singular
  if not is_inverse(components, inverse, dimension)
      or not is_inverse(inverse, components, dimension) {
    panic("elimination gives the inverse")
  }

  Metric { dimension, components, inverse }
}

fn is_inverse(first: Sparse, second: Sparse, dimension: Size) -> Bool {
  claim if result { undoes(first, second, dimension) }

  for row in 0..dimension {
    invariant every done in 0..row {
      every column in 0..dimension {
        product_at(first, second, dimension, done, column) == delta(done, column)
      }
    }

    for column, value in product_row(first, second, dimension, row) {
      expected = if row == column { Fraction.one() } else { Fraction.zero() }
      if value != expected { return false }
    }
  }

  true
}

// Most metrics are nearly diagonal, so it skips their zeros.
fn product_row(first: Sparse, second: Sparse, dimension: Size, row: Size) -> List<Fraction> {
  claim result.size == dimension
  claim every column in 0..dimension {
    result[column].exact() == product_at(first, second, dimension, row, column)
  }

  var sums = List.filled(dimension, Fraction.zero())
  for middle in 0..dimension {
    invariant every column in 0..dimension {
      sums[column].exact() == product_at(first, second, middle, row, column)
    }

    proof zero_terms_add_nothing()
    weight = first.nonzero.get([row, middle]) else continue
    add_row(edit sums, weight, second, middle)
  }

  sums
}

fn add_row(edit sums: [Fraction], weight: Fraction, matrix: Sparse, row: Size) {
  claim every column, sum in sums {
    sum.exact()
      == (old sums)[column].exact().plus(weight.exact().times(matrix.exact([row, column])))
  }

  proof zero_terms_add_nothing()
  for column in 0..sums.size {
    invariant every each, before in old sums {
      added = weight.exact().times(matrix.exact([row, each]))
      sums[each].exact() == if each < column { before.exact().plus(added) } else { before.exact() }
    }

    value = matrix.nonzero.get([row, column]) else continue
    edit sum = sums[column]
    sum = sum.plus(weight.times(value))
  }
}

// The matrix that moves an index to this height, from the other.
pub fn Metric.weights(self, height: Height) -> read Sparse {
  claim identical(result, @matrix(height))

  match height {
    :lower => @components
    :upper => @inverse
  }
}

// Uses Gauss-Jordan elimination on the matrix, with the identity written to its right.
fn invert(matrix: Sparse, dimension: Size) -> Sparse? {
  var rows = List.filled(dimension, List.filled(2 * dimension, Fraction.zero()))
  for index, value in matrix.nonzero { rows[index[0]][index[1]] = value }
  for row in 0..dimension { rows[row][dimension + row] = Fraction.one() }

  for column in 0..dimension {
    below = try rows[column..].find_where(row => not row[column].is_zero())
    rows.swap(column, column + below)
    clear_column(edit rows, column)
  }

  var inverse = Sparse.zeros()
  for row in 0..dimension {
    for column in 0..dimension { inverse.set([row, column], rows[row][dimension + column]) }
  }

  inverse
}

// Leaves a 1 on the diagonal, and zeros above and below it.
fn clear_column(edit rows: [List<Fraction>], column: Size) {
  scale = rows[column][column].reciprocal()
  pivot = rows[column].map(value => value.times(scale))
  for edit row in rows {
    multiple = row[column].negated()
    if multiple.is_zero() { continue }
    for at, value in pivot { row[at] = value.times(multiple).plus(row[at]) }
  }

  rows[column] = pivot
}
