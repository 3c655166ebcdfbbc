// Why a sum that moves an index back undoes the sum that moved it. Along the line of components
// that differ only in that index, each sum multiplies a vector by a matrix.
part of site

// A sum that moves one of a tensor's indices, and the table that it gives.
data Leg { tensor: Str, sum: Sum, table: Sparse }

spec fn Site.is_leg(self, leg: Leg, slot: Size, rank: Int) -> Bool {
  @only_moves(leg.sum, leg.tensor, slot)
    and @is_table_of(leg.table, leg.sum.free, leg.sum.terms)
    and leg.sum.free.size == rank
}

spec fn Site.is_round_trip(self, there: Leg, back: Leg, slot: Size, rank: Int) -> Bool {
  @metric is not none
    and @is_leg(there, slot, rank)
    and @is_leg(back, slot, rank)
    and back.sum.free[slot].height != there.sum.free[slot].height
}

spec fn Site.line(self, table: Sparse, slot: Size, index: [Size]) -> [Rational] {
  range_list(0, @dimension()).map(k => table.exact(with_coordinate(index, slot, k)))
}

spec fn Site.stored_line(self, tensor: Str, slot: Size, index: [Size]) -> [Rational] {
  range_list(0, @dimension()).map(k => @stored_value(tensor, with_coordinate(index, slot, k)))
}

proof fn Site.table_comes_back(self, there: Leg, back: Leg, slot: Size) {
  spec rank = there.sum.free.size

  require @is_round_trip(there, back, slot, rank)

  claim if @stores(back.tensor, there.table, rank) { @stores(there.tensor, back.table, rank) }

  if @stores(back.tensor, there.table, rank) {
    prove every index: Index {
      if product.is_index(index, rank, @dimension()) {
        back.table.exact(index) == @stored_value(there.tensor, index)
      }
    } by {
      @component_comes_back(there, back, slot, index)
    }
  }
}

proof fn Site.component_comes_back(self, there: Leg, back: Leg, slot: Size, index: Index) {
  require @is_round_trip(there, back, slot, index.size),
    @stores(back.tensor, there.table, index.size)
  require product.is_index(index, index.size, @dimension())
  claim back.table.exact(index) == @stored_value(there.tensor, index)

  if @metric is some(known) {
    @line_is_multiplied(there, slot, index)
    @line_is_multiplied(back, slot, index)
    (start, end) = (@stored_line(there.tensor, slot, index), @line(back.table, slot, index))
    halfway = @line(there.table, slot, index)
    prove halfway == @stored_line(back.tensor, slot, index)
    known.matrices_cancel(
      start,
      there.sum.free[slot].height,
      halfway,
      back.sum.free[slot].height,
      end,
    )
    prove with_coordinate(index, slot, index[slot]) == index
    prove end[index[slot]] == start[index[slot]]
  }
}

proof fn Site.line_is_multiplied(self, leg: Leg, slot: Size, index: Index) {
  require @is_leg(leg, slot, index.size), product.is_index(index, index.size, @dimension())
  claim if @metric is some(known) {
    metric.is_product(
      @line(leg.table, slot, index),
      known.matrix(leg.sum.free[slot].height),
      @stored_line(leg.tensor, slot, index),
      @dimension(),
    )
  }

  if @metric is some(known) {
    (matrix, vector) =
      (known.matrix(leg.sum.free[slot].height), @stored_line(leg.tensor, slot, index))
    prove every row in 0..@dimension() {
      @line(leg.table, slot, index)[row] == metric.row_times(matrix, vector, row, @dimension())
    } by {
      other = with_coordinate(index, slot, row)
      @table_is_the_factor(leg, slot, other)
      @same_line(leg.tensor, slot, index, row)
      @one_index_is_moved(leg.tensor, leg.sum.free, slot, other, matrix, vector, row)
    }
  }
}

proof fn Site.same_line(self, tensor: Str, slot: Size, index: [Size], row: Size) {
  claim @stored_line(tensor, slot, with_coordinate(index, slot, row))
    == @stored_line(tensor, slot, index)
}

proof fn Site.table_is_the_factor(self, leg: Leg, slot: Size, index: [Size]) {
  require @is_leg(leg, slot, index.size), product.is_index(index, index.size, @dimension())
  claim leg.table.exact(index) == @factor_value(leg.tensor, leg.sum.free, index)

  free = letters_of(leg.sum.free)
  assignment = assignment_for(free, index)
  every_index_is_assigned(free, index, @dimension())
  prove index_at(free, assignment) == index
  value = @factor_value(leg.tensor, leg.sum.free, index)
  rational.units(value)
  prove @product_value(leg.sum.terms[0].factors, assignment) == value
  prove @sum_value(leg.sum.terms, assignment) == value
}

proof fn Site.one_index_is_moved(
  self,
  tensor: Str,
  slots: [Slot],
  slot: Size,
  index: [Size],
  matrix: Sparse,
  vector: [Rational],
  row: Size,
) {
  require slot < slots.size <= index.size, @differs_only_at(tensor, slots, slot)
  require @metric is some(known) and identical(matrix, known.matrix(slots[slot].height))
  require vector == @stored_line(tensor, slot, index), row == index[slot]
  claim @factor_value(tensor, slots, index) == metric.row_times(matrix, vector, row, @dimension())
  decreases slots.size

  at = slots.size - 1
  if slot < at {
    @one_index_is_moved(tensor, slots[..at], slot, index, matrix, vector, row)
  } else {
    terms = range_list(0, @dimension()).map(k => {
      @weight(slots[at].height, index, at, k)
        .times(@factor_value(tensor, slots[..at], with_coordinate(index, at, k)))
    })

    prove @factor_value(tensor, slots, index) == sum_of(terms)
    prove every k in 0..@dimension() { terms[k] == metric.weighted(matrix, vector, row, k) } by {
      @no_index_is_moved(tensor, slots[..at], with_coordinate(index, at, k))
    }

    rational.sum_is_total(terms, @dimension(), k => metric.weighted(matrix, vector, row, k))
  }
}

proof fn Site.no_index_is_moved(self, tensor: Str, slots: [Slot], index: [Size]) {
  require every at, slot in slots { slot.height == @conventions.stored_height(tensor, at) }
  claim @factor_value(tensor, slots, index) == @stored_value(tensor, index)

  if slots.size > 0 { @no_index_is_moved(tensor, slots[..slots.size - 1], index) }
}
