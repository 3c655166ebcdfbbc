part of metric

proof fn zero_terms_add_nothing() {
  claim every number: Rational {
    number.plus(Rational.zero()) == number
      and number.times(Rational.zero()) == Rational.zero()
      and Rational.zero().times(number) == Rational.zero()
  } by {
    rational.units(number)
  }
}

// One component of a table whose slot is multiplied by one matrix, and then by another.
spec data RoundTrip {
  table: Sparse,
  slot: Size,
  there: Sparse,
  back: Sparse,
  dimension: Size,
  index: Index,
}

spec fn RoundTrip.term(self, middle: Size, column: Size) -> Rational {
  row = @index.get(@slot) else return Rational.zero()
  value = @table.exact(@index.with_item_at(@slot, column))
  @back.exact([row, middle]).times(@there.exact([middle, column]).times(value))
}

spec fn RoundTrip.over_columns(self, middle: Size) -> Rational {
  total(@dimension, column => @term(middle, column))
}

spec fn RoundTrip.over_middles(self, column: Size) -> Rational {
  total(@dimension, middle => @term(middle, column))
}

// Swaps the two sums, so that the matrices are multiplied first.
proof fn RoundTrip.comes_back(self, moved: Sparse) {
  require is_image(moved, @table, @slot, @there, @dimension), undoes(@back, @there, @dimension)
  require @slot < @index.size, @index[@slot] < @dimension, @index.size <= 1 << 48
  claim image(moved, @slot, @back, @dimension, @index) == @table.exact(@index)

  prove every middle in 0..@dimension {
    image_term(moved, @slot, @back, @index, middle) == @over_columns(middle)
  } by {
    @inner_sum_expands(moved, middle)
  }

  prove every column in 0..@dimension {
    @over_middles(column)
      == if column == @index[@slot] { @table.exact(@index) } else { Rational.zero() }
  } by {
    @matrices_cancel(column)
  }

  rational.total_same(
    @dimension,
    middle => image_term(moved, @slot, @back, @index, middle),
    middle => @over_columns(middle),
  )
  @sums_swap()
  rational.total_of_one_term(@dimension, column => @over_middles(column), @index[@slot])
}

proof fn RoundTrip.sums_swap(self) {
  claim total(@dimension, middle => @over_columns(middle))
    == total(@dimension, column => @over_middles(column))

  rational.totals_swap(
    @dimension,
    @dimension,
    (middle, column) => @term(middle, column),
    middle => @over_columns(middle),
    column => @over_middles(column),
  )
}

proof fn RoundTrip.inner_sum_expands(self, moved: Sparse, middle: Size) {
  require is_image(moved, @table, @slot, @there, @dimension),
    @slot < @index.size,
    middle < @dimension,
    @index.size <= 1 << 48
  claim image_term(moved, @slot, @back, @index, middle) == @over_columns(middle)

  halfway = @index.with_item_at(@slot, middle)

  rational.total_scaled(
    @dimension,
    @back.exact([@index[@slot], middle]),
    column => image_term(@table, @slot, @there, halfway, column),
    column => @term(middle, column),
  )
}

proof fn RoundTrip.matrices_cancel(self, column: Size) {
  require undoes(@back, @there, @dimension),
    @slot < @index.size,
    @index[@slot] < @dimension,
    column < @dimension
  claim @over_middles(column)
    == if column == @index[@slot] { @table.exact(@index) } else { Rational.zero() }

  row = @index[@slot]
  value = @table.exact(@index.with_item_at(@slot, column))
  prove every middle in 0..@dimension {
    @term(middle, column) == value.times(image_term(@there, 0, @back, [row, column], middle))
  } by {
    (a, b) = (@back.exact([row, middle]), @there.exact([middle, column]))
    rational.times_associative(a, b, value)
  }

  rational.total_scaled(
    @dimension,
    value,
    middle => image_term(@there, 0, @back, [row, column], middle),
    middle => @term(middle, column),
  )
  prove @over_middles(column) == value.times(product_at(@back, @there, @dimension, row, column))

  rational.units(value)
}
