// Finds the points at which a sum can be worked, and works it at one of them.
part meaning, proofs/round_trip, proofs/site

import ./conventions { Conventions }
import ./formula {
  Equation, Factor, Height, Letter, Slot, Sum, Term, letters, letters_of, slots_of, written_count,
}
import ./fraction { Fraction }
import ./listing { label }
import ./metric { Flaw, Metric }
import ./product { Assignment, Operand, assigned, index_at, is_within }
import ./rational { Rational, sum_of }
import ./spacetime { Spacetime }
import ./sparse { Sparse }
import ./swap { Index }

// A point, with the tables that some factors need. There's a metric only if they need one.
pub type Site {
  pub readonly point: Str,
  spacetime: read Spacetime,
  conventions: read Conventions,
  metric: Metric?,
}
  claim if @metric is some(known) { known.dimension == @spacetime.listing.coordinates.size }

// Each of a file's points is in one of these, in the order of the `point` lines.
pub data Survey {
  sites: List<Site> = [],
  skipped: Map<Text, Text> = Map(),  // Each value is a tensor that has no table at that point.
  flawed: Map<Text, Flaw> = Map(),
}

// How many of an equation's components differ, and the first of them in dictionary order.
pub data Mismatch { count: Size, index: Index, left: Fraction, right: Fraction }

spec fn has_tables(
  spacetime: Spacetime,
  conventions: Conventions,
  factors: [Factor],
  point: Str,
) -> Bool {
  (every factor in factors { spacetime.table(factor.tensor, point) is not none })
    and (spacetime.table(conventions.metric(), point) is not none
      or not conventions.needs_metric(factors))
}

// The site has this file's tables, and its metric is the one that the file has at its point.
spec fn Site.is_in(self, spacetime: Spacetime, conventions: Conventions) -> Bool {
  identical(@spacetime, spacetime)
    and identical(@conventions, conventions)
    and if @metric is some(known) {
      every index: Index {
        known.components.exact(index) == @stored_value(conventions.metric(), index)
      }
    }
}

pub fn survey(spacetime: Spacetime, conventions: Conventions, factors: [Factor]) -> Survey {
  from spacetime, conventions
  claim every place in result.sites { place.is_in(spacetime, conventions) }

  // A missing table never counts as zero, and no other point is skipped or dropped.
  claim every place in result.sites { has_tables(spacetime, conventions, factors, place.point) }
  claim every point, _ in result.skipped { not has_tables(spacetime, conventions, factors, point) }
  claim result.sites.size + result.skipped.size + result.flawed.size
    == spacetime.listing.points.size

  needed = conventions.needed_tensors(factors)
  var found = Survey {}
  for point, _ in spacetime.listing.points {
    invariant every later: Text {
      if _rest.has(later) { not found.skipped.has(later) and not found.flawed.has(later) }
    }

    if needed.first_where(tensor => spacetime.table(tensor, point) is none) is some(missing) {
      found.skipped[point] = missing
      continue
    }

    var site = Site { point, spacetime, conventions, metric: none }
    if conventions.needs_metric(factors) {
      site.metric = Metric(site.stored(conventions.metric()), site.dimension()) catch flaw {
        found.flawed[point] = flaw
        continue
      }
    }

    found.sites.push(site)
  }

  found
}

pub fn Survey.flaws(self, metric_name: Str) -> List<Text> {
  @flawed.map((point, flaw) => "the metric {metric_name} {flaw.description} at {point}")
}

pub spec fn Site.holds(self, equation: Equation) -> Bool {
  every assignment: Assignment {
    if is_within(assignment, @dimension()) {
      @sum_value(equation.left.terms, assignment) == @sum_value(equation.right.terms, assignment)
    }
  }
}

pub fn Site.mismatch(self, equation: Equation) -> Mismatch? {
  claim (result is none) == @holds(equation)

  (left, right) = (@evaluate(equation.left), @evaluate(equation.right))
  differences = left.differences(right)
  index = try differences.min()
  proof @difference_is_real(equation, left, right, index)
  Mismatch { count: differences.size, index, left: left.value(index), right: right.value(index) }
}

pub fn Mismatch.report(self, coordinates: [Text]) -> Text {
  count = @count.with_noun("component differs", "components differ")
  first = label("", @index, coordinates)
  "{count}, first at {first}, where the left is {@left} and the right is {@right}"
}

spec fn Site.is_table_of(self, table: Sparse, free: [Slot], terms: [Term]) -> Bool {
  product.has_shape(table, free.size, @dimension()) and every assignment: Assignment {
    if is_within(assignment, @dimension()) {
      table.exact(index_at(letters_of(free), assignment)) == @sum_value(terms, assignment)
    }
  }
}

// Returns the sum's components, with a slot for each of its free letters.
pub fn Site.evaluate(self, sum: Sum) -> Sparse {
  claim @is_table_of(result, sum.free, sum.terms)

  var total = Sparse.zeros()
  for at, term in sum.terms {
    invariant @is_table_of(total, sum.free, sum.terms[..at])

    network = @term_network(term.factors)
    proof letters_are_known(sum, term, network)
    proof @network_gives_the_term(term, network)
    table = product.contract(
      network.operands,
      term.summed + network.spares,
      letters(sum.free),
      @dimension(),
    )
    proof rational.units(term.coefficient.exact())
    proof rational.units(Rational.zero())
    total.add(term.coefficient, table)
  }

  total
}

// The sum is one factor, such as T[a,^b,c], and only the index in slot `moved` isn't at its stored
// height.
spec fn Site.only_moves(self, sum: Sum, tensor: Str, moved: Size) -> Bool {
  [term] = sum.terms else return false
  [factor] = term.factors else return false
  term.coefficient.exact() == Rational.one()
    and term.summed.is_empty()
    and factor.tensor == tensor
    and factor.slots == sum.free
    and moved < sum.free.size
    and @differs_only_at(tensor, sum.free, moved)
}

spec fn Site.differs_only_at(self, tensor: Str, slots: [Slot], moved: Size) -> Bool {
  every at, slot in slots {
    (slot.height != @conventions.stored_height(tensor, at)) == (at == moved)
  }
}

// Raising and lowering undo each other. If one sum moves an index of the tensor `start`, and its
// result is stored as the tensor `halfway`, then the sum that moves that index back gives `start`.
// This function exists for its claim, which is about two calls of `evaluate`.
pub fn Site.moves_back(
  self,
  start: Str,
  there: Sum,
  halfway: Str,
  back: Sum,
  slot: Size,
) -> (Sparse, Sparse) {
  proved require @only_moves(there, start, slot) and @only_moves(back, halfway, slot)
  proved require back.free.size == there.free.size and @metric is not none
  proved require back.free[slot].height != there.free[slot].height
  claim if @stores(halfway, result.0, there.free.size) { @stores(start, result.1, there.free.size) }

  (moved, returned) = (@evaluate(there), @evaluate(back))
  proof @table_comes_back(
    Leg { tensor: start, sum: there, table: moved },
    Leg { tensor: halfway, sum: back, table: returned },
    slot,
  )
  (moved, returned)
}

spec fn Site.stores(self, tensor: Str, table: Sparse, rank: Int) -> Bool {
  every index: Index {
    if product.is_index(index, rank, @dimension()) {
      table.exact(index) == @stored_value(tensor, index)
    }
  }
}

// Tables as they're stored, with the metric or its inverse for each index that's moved, so that
// T[^a,b] is T[x,b] g[^a,^x], summed over a spare letter x. Moving an index can fill in a large
// table, and this leaves `product.contract` free to move it on a smaller one.
data Network { operands: List<Operand>, spares: List<Letter> }

fn Site.term_network(self, factors: [Factor]) -> Network {
  claim result.has_letters(letters_of(slots_of(factors)), written_count)
  claim @gives_product(result, factors)

  var network = Network { operands: [], spares: [] }
  for at, factor in factors {
    // No two factors share a spare letter, so their sums can be written as one.
    invariant @gives_product(network, factors[..at])

    first_spare = written_count + network.spares.size
    more = @factor_network(factor.tensor, factor.slots, letters(factor.slots), first_spare)
    spec earlier = network
    network.operands.extend(more.operands)
    network.spares.extend(more.spares)
    proof @one_more_factor(factors[..at + 1], earlier, more, network)
  }

  network
}

// The tensor has the letters in `named`, with its first indices at the heights of `slots` and the
// rest as stored.
fn Site.factor_network(
  self,
  tensor: Str,
  slots: [Slot],
  named: [Letter],
  first_spare: Int,
) -> Network {
  proved require slots.size <= named.size and every letter in named { letter < first_spare }
  claim result.has_letters(named, first_spare)
  claim @gives_factor(result, tensor, slots, named)

  last = slots.last() else {
    stored = Operand { letters: copy named, table: Frozen.of(@stored(tensor)) }
    proof product.alone(stored)
    return Network { operands: [stored], spares: [] }
  }

  at = slots.size - 1
  if last.height == @conventions.stored_height(tensor, at) {
    return @factor_network(tensor, slots[..at], named, first_spare)
  }

  metric = @metric else panic("the survey was for this factor")
  spare = Letter(first_spare)
  matrix = Operand { letters: [named[at], spare], table: Frozen.of(metric.weights(last.height)) }
  var renamed = copy named
  renamed[at] = spare
  rest = @factor_network(tensor, slots[..at], renamed, spare + 1)
  proof @one_more_move(Move { tensor, slots, named, spare, matrix, rest })
  Network { operands: [matrix] + rest.operands, spares: [spare] + rest.spares }
}

fn Site.stored(self, tensor: Str) -> Sparse {
  claim every index: Index { result.exact(index) == @stored_value(tensor, index) }

  Sparse.of(@spacetime.table(tensor, @point) else panic("the survey found this table"))
}

fn Site.dimension(self) -> Size { @spacetime.listing.coordinates.size }
