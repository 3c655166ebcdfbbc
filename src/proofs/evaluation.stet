// Why a term's network is the term that was written.
part of site

proof fn letters_are_known(sum: Sum, term: Term, network: Network) {
  require formula.are_sorted_out(slots_of(term.factors), sum.free, term.summed)
  require has_letters_of(network, term.factors)
  claim product.are_letters_of(network.operands, term.summed + network.spares, letters_of(sum.free))

  prove every letter: WrittenLetter {
    (is_summed, is_free) = (term.summed.has(letter), letters_of(sum.free).has(letter))
    letters_of(slots_of(term.factors)).has(letter) == (is_summed or is_free)
      and not (is_summed and is_free)
  } by {
    letter_has_a_height(slots_of(term.factors), letter)
  }
}

proof fn letter_has_a_height(slots: [Slot], letter: WrittenLetter) {
  claim letters_of(slots).has(letter)
    == (slots.has(Slot { letter, height: :lower }) or slots.has(Slot { letter, height: :upper }))
}

spec fn has_letters_of(network: Network, factors: [Factor]) -> Bool {
  network.has_only_its_spares() and every letter: WrittenLetter {
    is_mentioned(network.operands, letter) == letters_of(slots_of(factors)).has(letter)
  }
}

spec fn Site.gives_product(self, network: Network, factors: [Factor]) -> Bool {
  every assignment: Assignment {
    network.value(assignment, @dimension()) == @product_value(factors, assignment)
  }
}

spec fn Site.are_matrices_for(
  self,
  matrices: [Frozen<Sparse>?],
  tensor: Str,
  slots: [Slot],
) -> Bool {
  matrices.size == slots.size and every at, slot in slots {
    (matrices[at] is none) == (slot.height == @conventions.stored_height(tensor, at))
      and if matrices[at] is some(matrix) {
        @metric is some(known) and every index: Index {
          matrix.exact(index) == known.matrix(slot.height).exact(index)
        }
      }
  }
}

proof fn Site.matrices_move_the_factor(
  self,
  table: Sparse,
  matrices: [Frozen<Sparse>?],
  tensor: Str,
  slots: [Slot],
  index: [Size],
) {
  require @are_matrices_for(matrices, tensor, slots), slots.size <= index.size <= 1 << 48
  require every each: Index { table.exact(each) == @stored_value(tensor, each) }
  claim moved_value(table, matrices, index, @dimension()) == @factor_value(tensor, slots, index)
  decreases slots.size

  if slots.last() is some(last) {
    at = slots.size - 1
    if matrices[at] is some(matrix) {
      (axes, row) = (range_list(0, @dimension()), index[at])
      ours = axes.map(k => {
        matrix.exact([row, k])
          .times(moved_value(table, matrices[..at], with_coordinate(index, at, k), @dimension()))
      })

      written = axes.map(k => {
        @weight(last.height, index, at, k)
          .times(@factor_value(tensor, slots[..at], with_coordinate(index, at, k)))
      })

      prove every k in 0..@dimension() { ours[k] == written[k] } by {
        @matrices_move_the_factor(
          table,
          matrices[..at],
          tensor,
          slots[..at],
          with_coordinate(index, at, k),
        )
      }

      prove ours == written
      prove moved_value(table, matrices, index, @dimension()) == sum_of(ours)
      prove @factor_value(tensor, slots, index) == sum_of(written)
    } else {
      @matrices_move_the_factor(table, matrices[..at], tensor, slots[..at], index)
    }
  }
}

proof fn Site.one_more_factor(
  self,
  factors: [Factor],
  earlier: Network,
  network: Network,
  table: Sparse,
  matrices: [Frozen<Sparse>?],
) {
  spec at = factors.size - 1
  spec last = factors[at]

  require factors.size > 0, @gives_product(earlier, factors[..at])
  require every index: Index { table.exact(index) == @stored_value(last.tensor, index) }
  require @are_matrices_for(matrices, last.tensor, last.slots)
  require network.has_one_more_factor(earlier, letters_of(last.slots), table, matrices)

  claim letters_of(slots_of(factors))
    == letters_of(slots_of(factors[..at])) + letters_of(last.slots)
  claim @gives_product(network, factors)

  prove every assignment: Assignment {
    network.value(assignment, @dimension()) == @product_value(factors, assignment)
  } by {
    index = index_at(letters_of(last.slots), assignment)
    @matrices_move_the_factor(table, matrices, last.tensor, last.slots, index)
  }
}

proof fn Site.network_gives_the_term(self, term: Term, network: Network) {
  require @gives_product(network, term.factors)
  claim every assignment: Assignment {
    sum_over(network.operands, term.summed + network.spares, assignment, @dimension())
      == @summed_value(term.factors, term.summed, assignment)
  } by {
    @same_sum(network, term.factors, term.summed, assignment)
  }
}

proof fn Site.same_sum(
  self,
  network: Network,
  factors: [Factor],
  summed: [WrittenLetter],
  assignment: Assignment,
) {
  require @gives_product(network, factors)
  claim sum_over(network.operands, summed + network.spares, assignment, @dimension())
    == @summed_value(factors, summed, assignment)
  decreases summed.size

  if summed.first() is some(letter) {
    axes = range_list(0, @dimension())
    rest = (summed + network.spares)[1..]
    ours =
      axes.map(k => sum_over(network.operands, rest, assigned(assignment, letter, k), @dimension()))
    written = axes.map(k => @summed_value(factors, summed[1..], assigned(assignment, letter, k)))
    prove every k in 0..@dimension() { ours[k] == written[k] } by {
      @same_sum(network, factors, summed[1..], assigned(assignment, letter, k))
    }
  }
}

// Gives each letter the coordinate in its slot of the index.
spec fn assignment_for(free: [Letter], index: [Size]) -> Assignment {
  (some(letter), some(coordinate)) = (free.first(), index.first()) else return [0; letter_count]
  assigned(assignment_for(free[1..], index[1..]), letter, coordinate)
}

proof fn every_index_is_assigned(free: [Letter], index: [Size], dimension: Size) {
  require dimension > 0,
    free.all_distinct(letter => letter),
    product.is_index(index, free.size, dimension)
  claim is_within(assignment_for(free, index), dimension)
  claim every slot, letter in free { assignment_for(free, index)[letter] == index[slot] }

  if free.size > 0 { every_index_is_assigned(free[1..], index[1..], dimension) }
}

proof fn Site.difference_is_real(
  self,
  equation: Equation,
  left: Sparse,
  right: Sparse,
  index: Index,
) {
  require @is_table_of(left, equation.left.free, equation.left.terms)
  require @is_table_of(right, equation.right.free, equation.right.terms)
  require left.exact(index) != right.exact(index)
  claim not @holds(equation)

  free = letters_of(equation.left.free)
  every_index_is_assigned(free, index, @dimension())
  prove index_at(free, assignment_for(free, index)) == index
}
