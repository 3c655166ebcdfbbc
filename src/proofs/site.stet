part of site

proof fn letters_are_known(sum: Sum, term: Term, operands: [Operand]) {
  require formula.are_sorted_out(formula.slots_of(term.factors), sum.free, term.summed)
  require operands.size == term.factors.size
  require every at, factor in term.factors { operands[at].letters == letters_of(factor.slots) }
  claim product.are_letters_of(operands, term.summed, letters_of(sum.free))
}

// The table is the factor's, once its first `count` indices are at the heights that were written.
spec fn Site.has_heights(self, table: Sparse, factor: Factor, count: Int) -> Bool {
  0 <= count <= factor.slots.size and every index: Index {
    if product.is_index(index, factor.slots.size, @dimension()) {
      table.exact(index) == @factor_value(factor.tensor, factor.slots[..count], index)
    }
  }
}

spec fn Site.stands_for(self, operand: Operand, factor: Factor) -> Bool {
  operand.letters == letters_of(factor.slots)
    and @has_heights(operand.table, factor, factor.slots.size)
}

spec fn Site.is_move(self, before: Sparse, after: Sparse, factor: Factor, at: Size) -> Bool {
  (some(known), some(slot)) = (@metric, factor.slots.get(at)) else return false
  slot.height != @conventions.stored_height(factor.tensor, at)
    and metric.is_image(after, before, at, known.matrix(slot.height), @dimension())
}

proof fn Site.one_more_height(self, before: Sparse, after: Sparse, factor: Factor, at: Size) {
  require @has_heights(before, factor, at), @is_move(before, after, factor, at)
  claim @has_heights(after, factor, at + 1)

  prove every index: Index {
    if product.is_index(index, factor.slots.size, @dimension()) {
      after.exact(index) == @factor_value(factor.tensor, factor.slots[..at + 1], index)
    }
  } by {
    @component_is_moved(before, after, factor, at, index)
  }
}

proof fn Site.component_is_moved(
  self,
  before: Sparse,
  after: Sparse,
  factor: Factor,
  at: Size,
  index: Index,
) {
  require @has_heights(before, factor, at), @is_move(before, after, factor, at)
  require product.is_index(index, factor.slots.size, @dimension())
  claim after.exact(index) == @factor_value(factor.tensor, factor.slots[..at + 1], index)

  if @metric is some(known) {
    (slots, height) = (factor.slots[..at + 1], factor.slots[at].height)
    matrix = known.matrix(height)
    prove slots[..at] == factor.slots[..at]
    terms = range_list(0, @dimension()).map(k => {
      @weight(height, index, at, k)
        .times(@factor_value(factor.tensor, slots[..at], with_coordinate(index, at, k)))
    })

    prove @factor_value(factor.tensor, slots, index) == sum_of(terms)
    prove every k in 0..@dimension() {
      terms[k] == metric.image_term(before, at, matrix, index, k)
    } by {
      source = with_coordinate(index, at, k)
      prove product.is_index(source, factor.slots.size, @dimension())
      prove before.exact(source) == @factor_value(factor.tensor, slots[..at], source)
    }

    rational.sum_is_total(terms, @dimension(), k => metric.image_term(before, at, matrix, index, k))
  }
}

spec fn Site.all_stand_for(self, operands: [Operand], factors: [Factor]) -> Bool {
  operands.size == factors.size
    and every at, factor in factors { @stands_for(operands[at], factor) }
}

proof fn Site.operands_give_the_term(self, term: Term, operands: [Operand]) {
  require @all_stand_for(operands, term.factors)
  claim every assignment: Assignment {
    if is_within(assignment, @dimension()) {
      product.sum_over(operands, term.summed, assignment, @dimension())
        == @summed_value(term.factors, term.summed, assignment)
    }
  } by {
    @same_sum(operands, term.factors, term.summed, assignment)
  }
}

proof fn Site.same_sum(
  self,
  operands: [Operand],
  factors: [Factor],
  summed: [Letter],
  assignment: Assignment,
) {
  require @all_stand_for(operands, factors), is_within(assignment, @dimension())
  claim product.sum_over(operands, summed, assignment, @dimension())
    == @summed_value(factors, summed, assignment)
  decreases summed.size

  if summed.first() is some(letter) {
    axes = range_list(0, @dimension())
    ours = axes.map(
      k => product.sum_over(operands, summed[1..], assigned(assignment, letter, k), @dimension())
    )
    written = axes.map(k => @summed_value(factors, summed[1..], assigned(assignment, letter, k)))
    prove every k in 0..@dimension() { ours[k] == written[k] } by {
      @same_sum(operands, factors, summed[1..], assigned(assignment, letter, k))
    }
  } else {
    @same_product(operands, factors, assignment)
  }
}

proof fn Site.same_product(self, operands: [Operand], factors: [Factor], assignment: Assignment) {
  require @all_stand_for(operands, factors), is_within(assignment, @dimension())
  claim product.product_of(operands, assignment) == @product_value(factors, assignment)

  if factors.last() is some(factor) {
    last = factors.size - 1
    @same_product(operands[..last], factors[..last], assignment)
    prove @stands_for(operands[last], factor)
  }
}

// Gives each letter the coordinate in its slot of the index.
spec fn assignment_for(free: [Letter], index: [Size]) -> Assignment {
  (some(letter), some(coordinate)) =
    (free.first(), index.first()) else return [0; formula.letter_count]
  assigned(assignment_for(free[1..], index[1..]), letter, coordinate)
}

proof fn every_index_is_assigned(free: [Letter], index: [Size], dimension: Size) {
  require dimension > 0,
    free.all_distinct(letter => letter),
    product.is_index(index, free.size, dimension)
  claim is_within(assignment_for(free, index), dimension)
  claim every slot, letter in free { assignment_for(free, index)[letter] == index[slot] }

  if free.size > 0 { every_index_is_assigned(free[1..], index[1..], dimension) }
}

proof fn Site.difference_is_real(
  self,
  equation: Equation,
  left: Sparse,
  right: Sparse,
  index: Index,
) {
  require @is_table_of(left, equation.left.free, equation.left.terms)
  require @is_table_of(right, equation.right.free, equation.right.terms)
  require left.exact(index) != right.exact(index)
  claim not @holds(equation)

  free = letters_of(equation.left.free)
  every_index_is_assigned(free, index, @dimension())
  prove index_at(free, assignment_for(free, index)) == index
}
