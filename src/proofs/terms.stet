// Why each term that isn't zero is added once.
part of product

// The terms that agree with `start` on the first `at` operands. If there are `positions`, they
// also have one of those components of the next operand.
spec data Terms { start: Assignment, at: Int, positions: List<Size>? }

spec fn terms_from(start: Assignment, at: Int) -> Terms { Terms { start, at, positions: none } }

spec fn terms_through(start: Assignment, at: Int, positions: [Size]) -> Terms {
  Terms { start, at, positions }
}

spec fn Product.is_among(self, terms: Terms, assignment: Assignment) -> Bool {
  0 <= terms.at <= @operands.size
    and agree(terms.start, assignment, @operands[..terms.at], [])
    and if terms.positions is some(positions) {
      @operands.get(terms.at) is some(operand) and any position in positions {
        index_in(operand.table, position) == index_at(operand.letters, assignment)
      }
    }
}

spec fn Product.term(self, terms: Terms, assignment: Assignment) -> Rational {
  opaque
  if @is_among(terms, assignment) { product_of(@operands, assignment) } else { Rational.zero() }
}

// This is `sum_over` with only some of its terms.
spec fn Product.subtotal(self, terms: Terms, summed: [Letter], assignment: Assignment) -> Rational {
  decreases summed.size

  letter = summed.first() else return @term(terms, assignment)
  sum_of(
    range_list(0, @dimension)
      .map(k => @subtotal(terms, summed[1..], assigned(assignment, letter, k)))
  )
}

// The part of a subtotal in which the outermost letter stands for `k`.
spec fn Product.slice(
  self,
  terms: Terms,
  summed: [Letter],
  assignment: Assignment,
  k: Size,
) -> Rational {
  letter = summed.first() else return Rational.zero()
  @subtotal(terms, summed[1..], assigned(assignment, letter, k))
}

proof fn Product.as_slices(self, terms: Terms, summed: [Letter], assignment: Assignment) {
  require summed.size > 0
  claim @subtotal(terms, summed, assignment)
    == total(@dimension, k => @slice(terms, summed, assignment, k))

  slices = range_list(0, @dimension)
    .map(k => @subtotal(terms, summed[1..], assigned(assignment, summed[0], k)))
  rational.sum_is_total(slices, @dimension, k => @slice(terms, summed, assignment, k))
}

proof fn Product.nothing_is_chosen(
  self,
  start: Assignment,
  summed: [Letter],
  assignment: Assignment,
) {
  claim @subtotal(terms_from(start, 0), summed, assignment)
    == sum_over(@operands, summed, assignment, @dimension)
  decreases summed.size

  if summed.first() is some(letter) {
    axes = range_list(0, @dimension)
    ours =
      axes.map(k => @subtotal(terms_from(start, 0), summed[1..], assigned(assignment, letter, k)))
    whole =
      axes.map(k => sum_over(@operands, summed[1..], assigned(assignment, letter, k), @dimension))
    prove every k in 0..@dimension { ours[k] == whole[k] } by {
      @nothing_is_chosen(start, summed[1..], assigned(assignment, letter, k))
    }
  }
}

proof fn Product.no_terms(self, terms: Terms, summed: [Letter], assignment: Assignment) {
  require every other: Assignment { @term(terms, other) == Rational.zero() }
  claim @subtotal(terms, summed, assignment) == Rational.zero()
  decreases summed.size

  if summed.first() is some(letter) {
    prove every k: Size { @slice(terms, summed, assignment, k) == Rational.zero() } by {
      @no_terms(terms, summed[1..], assigned(assignment, letter, k))
    }

    @as_slices(terms, summed, assignment)
    rational.total_of_zeros(@dimension, k => @slice(terms, summed, assignment, k))
  }
}

proof fn Product.terms_add_up(
  self,
  both: Terms,
  first: Terms,
  second: Terms,
  summed: [Letter],
  assignment: Assignment,
) {
  require every other: Assignment {
    @term(both, other) == @term(first, other).plus(@term(second, other))
  }

  claim @subtotal(both, summed, assignment)
    == @subtotal(first, summed, assignment).plus(@subtotal(second, summed, assignment))
  decreases summed.size

  if summed.first() is some(letter) {
    prove every k: Size {
      @slice(both, summed, assignment, k)
        == @slice(first, summed, assignment, k).plus(@slice(second, summed, assignment, k))
    } by {
      @terms_add_up(both, first, second, summed[1..], assigned(assignment, letter, k))
    }

    @as_slices(both, summed, assignment)
    rational.total_of_sums(
      @dimension,
      k => @slice(first, summed, assignment, k),
      k => @slice(second, summed, assignment, k),
      k => @slice(both, summed, assignment, k),
    )
  }
}

proof fn Product.one_term(self, start: Assignment, summed: [Letter], assignment: Assignment) {
  require is_within(start, @dimension), summed.all_distinct(letter => letter)
  require every letter in summed { is_mentioned(@operands, letter) }
  claim @subtotal(terms_from(start, @operands.size), summed, assignment)
    == if agree(start, assignment, @operands, summed) {
      product_of(@operands, start)
    } else {
      Rational.zero()
    }

  decreases summed.size

  terms = terms_from(start, @operands.size)
  does_agree = agree(start, assignment, @operands, summed)
  if summed.first() is some(letter) {
    prove every k: Size {
      @slice(terms, summed, assignment, k)
        == if does_agree and k == start[letter] {
          product_of(@operands, start)
        } else {
          Rational.zero()
        }
    } by {
      @one_term(start, summed[1..], assigned(assignment, letter, k))
    }

    @as_slices(terms, summed, assignment)
    rational.total_of_one_term(@dimension, k => @slice(terms, summed, assignment, k), start[letter])
  } else if does_agree {
    same_product(@operands, start, assignment)
  }
}

spec fn Product.gain_at(
  self,
  table: Sparse,
  before: Sparse,
  terms: Terms,
  assignment: Assignment,
) -> Bool {
  index = index_at(@free, assignment)
  table.exact(index) == before.exact(index).plus(@subtotal(terms, @summed, assignment))
}

spec fn Product.has_gained(self, table: Sparse, before: Sparse, terms: Terms) -> Bool {
  every assignment: Assignment { @gain_at(table, before, terms, assignment) }
}

proof fn Product.gains_one_term(self, table: Sparse, before: Sparse, start: Assignment) {
  spec index = index_at(@free, start)

  require is_within(start, @dimension)
  require table.exact(index) == before.exact(index).plus(product_of(@operands, start))
  require every other: Index { other == index or table.exact(other) == before.exact(other) }

  claim @has_gained(table, before, terms_from(start, @operands.size))

  prove every assignment: Assignment {
    @gain_at(table, before, terms_from(start, @operands.size), assignment)
  } by {
    @one_term(start, @summed, assignment)
    @index_decides(start, assignment)
    rational.units(before.exact(index_at(@free, assignment)))
  }
}

proof fn Product.index_decides(self, first: Assignment, second: Assignment) {
  claim agree(first, second, @operands, @summed)
    == (index_at(@free, first) == index_at(@free, second))
}

proof fn same_index(letters: [Letter], first: Assignment, second: Assignment) {
  claim (index_at(letters, first) == index_at(letters, second))
    == every letter in letters { first[letter] == second[letter] }
}

proof fn Product.gains_nothing(self, table: Sparse, start: Assignment, at: Size) {
  claim @has_gained(table, table, terms_through(start, at, []))

  prove every assignment: Assignment {
    @gain_at(table, table, terms_through(start, at, []), assignment)
  } by {
    @no_terms(terms_through(start, at, []), @summed, assignment)
  }
}

proof fn Product.gains_add_up(
  self,
  table: Sparse,
  middle: Sparse,
  before: Sparse,
  both: Terms,
  first: Terms,
  second: Terms,
) {
  require @has_gained(middle, before, first), @has_gained(table, middle, second)
  require every other: Assignment { @is_split(both, first, second, other) }
  claim @has_gained(table, before, both)

  prove every assignment: Assignment { @gain_at(table, before, both, assignment) } by {
    @terms_add_up(both, first, second, @summed, assignment)
    rational.plus_associative(
      before.exact(index_at(@free, assignment)),
      @subtotal(first, @summed, assignment),
      @subtotal(second, @summed, assignment),
    )
  }
}

// Unless this term is zero, it's among `both` just when it's among exactly one of the others.
spec fn Product.is_split(
  self,
  both: Terms,
  first: Terms,
  second: Terms,
  assignment: Assignment,
) -> Bool {
  (is_first, is_second) = (@is_among(first, assignment), @is_among(second, assignment))
  product_of(@operands, assignment) == Rational.zero()
    or (@is_among(both, assignment) == (is_first or is_second) and not (is_first and is_second))
}

proof fn Product.gains_more(
  self,
  table: Sparse,
  middle: Sparse,
  before: Sparse,
  start: Assignment,
  at: Size,
  positions: [Size],
  count: Size,
  next: Assignment,
) {
  require count < positions.size, @are_fitting(start, at, positions)
  require agree(start, next, @operands[..at], [])
  require index_at(@operands[at].letters, next) == index_in(@operands[at].table, positions[count])
  require @has_gained(middle, before, terms_through(start, at, positions[..count]))
  require @has_gained(table, middle, terms_from(next, at + 1))
  claim @has_gained(table, before, terms_through(start, at, positions[..count + 1]))

  operand = @operands[at]
  index = index_in(operand.table, positions[count])
  first = terms_through(start, at, positions[..count])
  second = terms_from(next, at + 1)
  both = terms_through(start, at, positions[..count + 1])
  prove every other: Assignment { @is_split(both, first, second, other) } by {
    same_index(operand.letters, next, other)
    prove @is_among(second, other)
      == (agree(start, other, @operands[..at], []) and index_at(operand.letters, other) == index)
  }

  @gains_add_up(table, middle, before, both, first, second)
}

proof fn Product.gains_no_more(
  self,
  table: Sparse,
  before: Sparse,
  start: Assignment,
  at: Size,
  positions: [Size],
  count: Size,
) {
  require count < positions.size, at < @operands.size
  require every other: Assignment {
    index_at(@operands[at].letters, other) != index_in(@operands[at].table, positions[count])
  }

  require @has_gained(table, before, terms_through(start, at, positions[..count]))
  claim @has_gained(table, before, terms_through(start, at, positions[..count + 1]))

  first = terms_through(start, at, positions[..count])
  both = terms_through(start, at, positions[..count + 1])
  @gains_nothing(table, start, at)
  @gains_add_up(table, table, before, both, first, terms_through(start, at, []))
}

proof fn Product.gains_all(
  self,
  table: Sparse,
  before: Sparse,
  start: Assignment,
  at: Size,
  positions: [Size],
) {
  require @are_fitting(start, at, positions),
    @has_gained(table, before, terms_through(start, at, positions))
  claim @has_gained(table, before, terms_from(start, at))

  (found, nothing) = (terms_through(start, at, positions), terms_through(start, at, []))
  prove every other: Assignment { @is_split(terms_from(start, at), found, nothing, other) } by {
    @others_are_zero(start, at, positions, other)
  }

  @gains_nothing(table, start, at)
  @gains_add_up(table, table, before, terms_from(start, at), found, nothing)
}

proof fn Product.others_are_zero(
  self,
  start: Assignment,
  at: Size,
  positions: [Size],
  other: Assignment,
) {
  require @are_fitting(start, at, positions)
  claim if agree(start, other, @operands[..at], []) {
    @is_among(terms_through(start, at, positions), other)
      or product_of(@operands, other) == Rational.zero()
  }

  operand = @operands[at]
  if operand.table.nonzero.position(index_at(operand.letters, other)) is some(position) {
    // The component is stored, so the lookup found its position.
    prove index_in(operand.table, position) == index_at(operand.letters, other)
  } else {
    zero_factor(@operands, at, other)
  }
}

proof fn zero_factor(operands: [Operand], at: Int, assignment: Assignment) {
  require 0 <= at < operands.size, operands[at].at(assignment) == Rational.zero()
  claim product_of(operands, assignment) == Rational.zero()

  last = operands.size - 1
  rational.units(operands[last].at(assignment))
  rational.units(product_of(operands[..last], assignment))
  if at < last { zero_factor(operands[..last], at, assignment) }
}

proof fn Product.zeros_give_zeros(self, at: Int) {
  require 0 <= at < @operands.size, @operands[at].table.nonzero.is_empty()
  claim every assignment: Assignment {
    sum_over(@operands, @summed, assignment, @dimension) == Rational.zero()
  } by {
    prove every other: Assignment { product_of(@operands, other) == Rational.zero() } by {
      zero_factor(@operands, at, other)
    }

    @no_terms(terms_from(assignment, 0), @summed, assignment)
    @nothing_is_chosen(assignment, @summed, assignment)
  }
}
