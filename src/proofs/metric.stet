// Why a vector comes back when it's multiplied by a metric and by its inverse.
part of metric

proof fn zero_terms_add_nothing() {
  claim every number: Rational {
    number.plus(Rational.zero()) == number
      and number.times(Rational.zero()) == Rational.zero()
      and Rational.zero().times(number) == Rational.zero()
  }
}

// One term of a matrix's product with a vector.
pub spec fn weighted(matrix: Sparse, vector: [Rational], row: Size, column: Size) -> Rational {
  matrix.exact([row, column]).times(vector.get(column) else Rational.zero())
}

pub spec fn row_times(matrix: Sparse, vector: [Rational], row: Size, dimension: Size) -> Rational {
  total(dimension, column => weighted(matrix, vector, row, column))
}

pub spec fn is_product(
  product: [Rational],
  matrix: Sparse,
  vector: [Rational],
  dimension: Size,
) -> Bool {
  product.size == dimension
    and vector.size == dimension
    and every row in 0..dimension { product[row] == row_times(matrix, vector, row, dimension) }
}

pub proof fn Metric.matrices_cancel(
  self,
  start: [Rational],
  there: Height,
  halfway: [Rational],
  back: Height,
  end: [Rational],
) {
  require there != back
  require is_product(halfway, @matrix(there), start, @dimension)
  require is_product(end, @matrix(back), halfway, @dimension)
  claim end == start

  prove every row in 0..@dimension { end[row] == start[row] } by {
    DoubleSum {
      start,
      there: @matrix(there),
      back: @matrix(back),
      dimension: @dimension,
      row,
    }.comes_back(halfway)
  }
}

// One component of a vector that's multiplied by one matrix, and then by another.
spec data DoubleSum {
  start: List<Rational>,
  there: Sparse,
  back: Sparse,
  dimension: Size,
  row: Size,
}

spec fn DoubleSum.term(self, middle: Size, column: Size) -> Rational {
  @back.exact([@row, middle]).times(weighted(@there, @start, middle, column))
}

spec fn DoubleSum.over_columns(self, middle: Size) -> Rational {
  total(@dimension, column => @term(middle, column))
}

spec fn DoubleSum.over_middles(self, column: Size) -> Rational {
  total(@dimension, middle => @term(middle, column))
}

// Swaps the two sums, so that the matrices are multiplied first.
proof fn DoubleSum.comes_back(self, halfway: [Rational]) {
  require is_product(halfway, @there, @start, @dimension), undoes(@back, @there, @dimension)
  require @row < @dimension
  claim row_times(@back, halfway, @row, @dimension) == @start[@row]

  prove every middle in 0..@dimension {
    weighted(@back, halfway, @row, middle) == @over_columns(middle)
  } by {
    @inner_sum_expands(halfway, middle)
  }

  prove every column in 0..@dimension {
    @over_middles(column) == if column == @row { @start[column] } else { Rational.zero() }
  } by {
    @one_column_is_left(column)
  }

  rational.total_same(
    @dimension,
    middle => weighted(@back, halfway, @row, middle),
    middle => @over_columns(middle),
  )
  @sums_swap()
  rational.total_of_one_term(@dimension, column => @over_middles(column), @row)
}

proof fn DoubleSum.sums_swap(self) {
  claim total(@dimension, middle => @over_columns(middle))
    == total(@dimension, column => @over_middles(column))

  rational.totals_swap(
    @dimension,
    @dimension,
    (middle, column) => @term(middle, column),
    middle => @over_columns(middle),
    column => @over_middles(column),
  )
}

proof fn DoubleSum.inner_sum_expands(self, halfway: [Rational], middle: Size) {
  require is_product(halfway, @there, @start, @dimension), middle < @dimension
  claim weighted(@back, halfway, @row, middle) == @over_columns(middle)

  rational.total_scaled(
    @dimension,
    @back.exact([@row, middle]),
    column => weighted(@there, @start, middle, column),
    column => @term(middle, column),
  )
}

proof fn DoubleSum.one_column_is_left(self, column: Size) {
  require undoes(@back, @there, @dimension), @start.size == @dimension
  require @row < @dimension, column < @dimension
  claim @over_middles(column) == if column == @row { @start[column] } else { Rational.zero() }

  value = @start[column]
  prove every middle in 0..@dimension {
    @term(middle, column)
      == value.times(@back.exact([@row, middle]).times(@there.exact([middle, column])))
  } by {
    rational.times_associative(@back.exact([@row, middle]), @there.exact([middle, column]), value)
  }

  rational.total_scaled(
    @dimension,
    value,
    middle => @back.exact([@row, middle]).times(@there.exact([middle, column])),
    middle => @term(middle, column),
  )
  prove @over_middles(column) == value.times(product_at(@back, @there, @dimension, @row, column))

  rational.units(value)
}
