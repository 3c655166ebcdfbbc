// Works a sum, or both sides of an equation, at one point.
part of site

spec fn Site.is_table_of(self, table: Sparse, free: [Slot], terms: [Term]) -> Bool {
  product.has_shape(table, free.size, @dimension()) and every assignment: Assignment {
    if is_within(assignment, @dimension()) {
      table.exact(index_at(letters_of(free), assignment)) == @sum_value(terms, assignment)
    }
  }
}

// Returns the sum's components, with a slot for each of its free letters.
pub fn Site.evaluate(self, sum: Sum) -> Sparse {
  claim @is_table_of(result, sum.free, sum.terms)

  var total = Sparse.zeros()
  for at, term in sum.terms {
    invariant @is_table_of(total, sum.free, sum.terms[..at])

    network = @term_network(term.factors)
    proof letters_are_known(sum, term, network)
    proof @network_gives_the_term(term, network)
    table = product.contract(
      network.operands,
      widened(term.summed) + network.spares,
      widened(letters(sum.free)),
      @dimension(),
      network.spares,
    )
    proof rational.units(term.coefficient.exact())
    proof rational.units(Rational.zero())
    total.add(term.coefficient, table)
  }

  total
}

fn Site.term_network(self, factors: [Factor]) -> Network {
  claim has_letters_of(result, factors)
  claim @gives_product(result, factors)

  var network = Network()
  for at, factor in factors {
    // The network so far stands for the factors so far.
    invariant has_letters_of(network, factors[..at]) and @gives_product(network, factors[..at])

    (table, matrices) = (Frozen.of(@stored(factor.tensor)), @matrices(factor))
    spec earlier = network
    network.add_factor(letters(factor.slots), table, matrices)
    proof @one_more_factor(factors[..at + 1], earlier, network, table, matrices)
  }

  network
}

// Returns the metric or its inverse for each index that isn't written at its stored height.
fn Site.matrices(self, factor: Factor) -> List<Frozen<Sparse>?> {
  claim @are_matrices_for(result, factor.tensor, factor.slots)

  List.filled_by(factor.slots.size, at => {
    height = factor.slots[at].height
    if height == @conventions.stored_height(factor.tensor, at) { return none }

    metric = @metric else panic("the survey was for this factor")
    Frozen.of(metric.weights(height))
  })
}

// How many of an equation's components differ, and the first of them in dictionary order.
pub data Mismatch { count: Size, index: Index, left: Fraction, right: Fraction }

pub spec fn Site.holds(self, equation: Equation) -> Bool {
  every assignment: Assignment {
    if is_within(assignment, @dimension()) {
      @sum_value(equation.left.terms, assignment) == @sum_value(equation.right.terms, assignment)
    }
  }
}

pub fn Site.mismatch(self, equation: Equation) -> Mismatch? {
  claim (result is none) == @holds(equation)

  (left, right) = (@evaluate(equation.left), @evaluate(equation.right))
  differences = left.differences(right)
  index = try differences.min()
  proof @difference_is_real(equation, left, right, index)
  Mismatch { count: differences.size, index, left: left.value(index), right: right.value(index) }
}

// The sum is one factor, such as T[a,^b,c], and only the index in slot `moved` isn't at its stored
// height.
spec fn Site.only_moves(self, sum: Sum, tensor: Str, moved: Size) -> Bool {
  [term] = sum.terms else return false
  [factor] = term.factors else return false
  term.coefficient.exact() == Rational.one()
    and term.summed.is_empty()
    and factor.tensor == tensor
    and factor.slots == sum.free
    and moved < sum.free.size
    and @differs_only_at(tensor, sum.free, moved)
}

spec fn Site.differs_only_at(self, tensor: Str, slots: [Slot], moved: Size) -> Bool {
  every at, slot in slots {
    (slot.height != @conventions.stored_height(tensor, at)) == (at == moved)
  }
}

// Raising and lowering undo each other. If one sum moves an index of the tensor `start`, and its
// result is stored as the tensor `halfway`, then the sum that moves that index back gives `start`.
// This function exists for its claim, which is about two calls of `evaluate`.
pub fn Site.moves_back(
  self,
  start: Str,
  there: Sum,
  halfway: Str,
  back: Sum,
  slot: Size,
) -> (Sparse, Sparse) {
  proved require @only_moves(there, start, slot) and @only_moves(back, halfway, slot)
  proved require back.free.size == there.free.size and @metric is not none
  proved require back.free[slot].height != there.free[slot].height
  claim if @stores(halfway, result.0, there.free.size) { @stores(start, result.1, there.free.size) }

  (moved, returned) = (@evaluate(there), @evaluate(back))
  proof @table_comes_back(
    Leg { tensor: start, sum: there, table: moved },
    Leg { tensor: halfway, sum: back, table: returned },
    slot,
  )
  (moved, returned)
}

spec fn Site.stores(self, tensor: Str, table: Sparse, rank: Int) -> Bool {
  every index: Index {
    if product.is_index(index, rank, @dimension()) {
      table.exact(index) == @stored_value(tensor, index)
    }
  }
}
