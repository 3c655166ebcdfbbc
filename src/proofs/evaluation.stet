part of site

proof fn letters_are_known(sum: Sum, term: Term, network: Network) {
  require formula.are_sorted_out(slots_of(term.factors), sum.free, term.summed)
  require network.has_letters(letters_of(slots_of(term.factors)), written_count)
  claim product.are_letters_of(network.operands, term.summed + network.spares, letters_of(sum.free))

  prove every letter: Letter {
    (is_summed, is_free) = (term.summed.has(letter), letters_of(sum.free).has(letter))
    letters_of(slots_of(term.factors)).has(letter) == (is_summed or is_free)
      and not (is_summed and is_free)
  } by {
    letter_has_a_height(slots_of(term.factors), letter)
  }
}

proof fn letter_has_a_height(slots: [Slot], letter: Letter) {
  claim letters_of(slots).has(letter)
    == (letter < written_count
      and (slots.has(Slot { letter, height: :lower })
        or slots.has(Slot { letter, height: :upper })))
}

// The network has these letters, and spares that are numbered from `first_spare`.
spec fn Network.has_letters(self, named: [Letter], first_spare: Int) -> Bool {
  @spares.all_distinct(letter => letter) and every letter: Letter {
    @spares.has(letter) == (first_spare <= letter < first_spare + @spares.size)
      and is_mentioned(@operands, letter) == (named.has(letter) or @spares.has(letter))
  }
}

spec fn Site.network_value(self, network: Network, assignment: Assignment) -> Rational {
  sum_over(network.operands, network.spares, assignment, @dimension())
}

spec fn Site.gives_factor(
  self,
  network: Network,
  tensor: Str,
  slots: [Slot],
  named: [Letter],
) -> Bool {
  every assignment: Assignment {
    @network_value(network, assignment) == @factor_value(tensor, slots, index_at(named, assignment))
  }
}

spec fn Site.gives_product(self, network: Network, factors: [Factor]) -> Bool {
  every assignment: Assignment {
    @network_value(network, assignment) == @product_value(factors, assignment)
  }
}

// The last of the slots is moved by `matrix`, and the others by `rest`.
data Move {
  tensor: Str,
  slots: [Slot],
  named: [Letter],
  spare: Letter,
  matrix: Operand,
  rest: Network,
}

spec fn Site.is_sound(self, move: Move) -> Bool {
  (some(known), some(last)) = (@metric, move.slots.last()) else return false
  at = move.slots.size - 1
  at < move.named.size
    and (every letter in move.named { letter < move.spare })
    and last.height != @conventions.stored_height(move.tensor, at)
    and move.matrix.letters == [move.named[at], move.spare]
    and (every index: Index {
      move.matrix.table.exact(index) == known.matrix(last.height).exact(index)
    })
    and move.rest.has_letters(move.named.with_item_at(at, move.spare), move.spare + 1)
    and @gives_factor(
      move.rest,
      move.tensor,
      move.slots[..at],
      move.named.with_item_at(at, move.spare),
    )
}

proof fn Site.one_more_move(self, move: Move) {
  require @is_sound(move)
  claim every assignment: Assignment {
    sum_over(
      [move.matrix] + move.rest.operands,
      [move.spare] + move.rest.spares,
      assignment,
      @dimension(),
    ) == @factor_value(move.tensor, move.slots, index_at(move.named, assignment))
  } by {
    @move_is_a_sum(move, assignment)
  }
}

proof fn Site.move_is_a_sum(self, move: Move, assignment: Assignment) {
  spec operands = [move.matrix] + move.rest.operands
  spec spares = [move.spare] + move.rest.spares
  spec index = index_at(move.named, assignment)

  require @is_sound(move)

  claim sum_over(operands, spares, assignment, @dimension())
    == @factor_value(move.tensor, move.slots, index)

  at = move.slots.size - 1
  axes = range_list(0, @dimension())
  ours = axes.map(
    k => sum_over(operands, spares[1..], assigned(assignment, move.spare, k), @dimension())
  )
  written = axes.map(k => {
    @weight(move.slots[at].height, index, at, k)
      .times(@factor_value(move.tensor, move.slots[..at], with_coordinate(index, at, k)))
  })

  prove spares[1..] == move.rest.spares
  prove every k in 0..@dimension() { ours[k] == written[k] } by {
    @term_of_move(move, assignment, k)
  }

  prove ours == written
  prove @factor_value(move.tensor, move.slots, index) == sum_of(written)
}

proof fn Site.term_of_move(self, move: Move, assignment: Assignment, k: Size) {
  spec at = move.slots.size - 1
  spec index = index_at(move.named, assignment)
  spec next = assigned(assignment, move.spare, k)

  require @is_sound(move)

  claim sum_over([move.matrix] + move.rest.operands, move.rest.spares, next, @dimension())
    == @weight(move.slots[at].height, index, at, k)
      .times(@factor_value(move.tensor, move.slots[..at], with_coordinate(index, at, k)))

  sums_multiply([move.matrix], [], move.rest.operands, move.rest.spares, next, @dimension())
  alone(move.matrix)
  prove index_at(move.named.with_item_at(at, move.spare), next) == with_coordinate(index, at, k)
  prove @network_value(move.rest, next)
    == @factor_value(move.tensor, move.slots[..at], with_coordinate(index, at, k))
}

proof fn Site.one_more_factor(
  self,
  factors: [Factor],
  earlier: Network,
  more: Network,
  network: Network,
) {
  spec at = factors.size - 1

  require factors.size > 0
  require earlier.has_letters(letters_of(slots_of(factors[..at])), written_count),
    @gives_product(earlier, factors[..at])
  require more.has_letters(letters_of(factors[at].slots), written_count + earlier.spares.size)
  require @gives_factor(more, factors[at].tensor, factors[at].slots, letters_of(factors[at].slots))
  require identical(network.operands, earlier.operands + more.operands),
    network.spares == earlier.spares + more.spares

  claim network.has_letters(letters_of(slots_of(factors)), written_count)
  claim @gives_product(network, factors)

  prove letters_of(slots_of(factors))
    == letters_of(slots_of(factors[..at])) + letters_of(factors[at].slots)
  prove every assignment: Assignment {
    @network_value(network, assignment) == @product_value(factors, assignment)
  } by {
    sums_multiply(
      earlier.operands,
      earlier.spares,
      more.operands,
      more.spares,
      assignment,
      @dimension(),
    )
  }
}

proof fn Site.network_gives_the_term(self, term: Term, network: Network) {
  require @gives_product(network, term.factors)
  claim every assignment: Assignment {
    sum_over(network.operands, term.summed + network.spares, assignment, @dimension())
      == @summed_value(term.factors, term.summed, assignment)
  } by {
    @same_sum(network, term.factors, term.summed, assignment)
  }
}

proof fn Site.same_sum(
  self,
  network: Network,
  factors: [Factor],
  summed: [WrittenLetter],
  assignment: Assignment,
) {
  require @gives_product(network, factors)
  claim sum_over(network.operands, summed + network.spares, assignment, @dimension())
    == @summed_value(factors, summed, assignment)
  decreases summed.size

  if summed.first() is some(letter) {
    axes = range_list(0, @dimension())
    rest = (summed + network.spares)[1..]
    ours =
      axes.map(k => sum_over(network.operands, rest, assigned(assignment, letter, k), @dimension()))
    written = axes.map(k => @summed_value(factors, summed[1..], assigned(assignment, letter, k)))
    prove every k in 0..@dimension() { ours[k] == written[k] } by {
      @same_sum(network, factors, summed[1..], assigned(assignment, letter, k))
    }
  }
}

// Gives each letter the coordinate in its slot of the index.
spec fn assignment_for(free: [Letter], index: [Size]) -> Assignment {
  (some(letter), some(coordinate)) = (free.first(), index.first()) else return [0; letter_count]
  assigned(assignment_for(free[1..], index[1..]), letter, coordinate)
}

proof fn every_index_is_assigned(free: [Letter], index: [Size], dimension: Size) {
  require dimension > 0,
    free.all_distinct(letter => letter),
    product.is_index(index, free.size, dimension)
  claim is_within(assignment_for(free, index), dimension)
  claim every slot, letter in free { assignment_for(free, index)[letter] == index[slot] }

  if free.size > 0 { every_index_is_assigned(free[1..], index[1..], dimension) }
}

proof fn Site.difference_is_real(
  self,
  equation: Equation,
  left: Sparse,
  right: Sparse,
  index: Index,
) {
  require @is_table_of(left, equation.left.free, equation.left.terms)
  require @is_table_of(right, equation.right.free, equation.right.terms)
  require left.exact(index) != right.exact(index)
  claim not @holds(equation)

  free = letters_of(equation.left.free)
  every_index_is_assigned(free, index, @dimension())
  prove index_at(free, assignment_for(free, index)) == index
}
