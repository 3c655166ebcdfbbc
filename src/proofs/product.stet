part of product

// The first `count` terms of the outermost sum, which is over `letter`.
spec fn sum_below(
  count: Size,
  operands: [Operand],
  letter: Letter,
  rest: [Letter],
  assignment: Assignment,
  dimension: Size,
) -> Rational {
  total(count, k => sum_over(operands, rest, assigned(assignment, letter, k), dimension))
}

proof fn as_total(operands: [Operand], summed: [Letter], assignment: Assignment, dimension: Size) {
  require summed.size > 0
  claim sum_over(operands, summed, assignment, dimension)
    == sum_below(dimension, operands, summed[0], summed[1..], assignment, dimension)

  (letter, rest) = (summed[0], summed[1..])
  terms = range_list(0, dimension)
    .map(k => sum_over(operands, summed[1..], assigned(assignment, letter, k), dimension))
  rational.sum_is_total(
    terms,
    dimension,
    k => sum_over(operands, rest, assigned(assignment, letter, k), dimension),
  )
}

spec fn agree(
  first: Assignment,
  second: Assignment,
  operands: [Operand],
  except: [Letter],
) -> Bool {
  every letter: Letter {
    if is_mentioned(operands, letter) and not except.has(letter) { first[letter] == second[letter] }
  }
}

proof fn same_product(operands: [Operand], first: Assignment, second: Assignment) {
  require agree(first, second, operands, [])
  claim product_of(operands, first) == product_of(operands, second)

  if operands.last() is some(last) {
    same_product(operands[..operands.size - 1], first, second)
    prove index_at(last.letters, first) == index_at(last.letters, second)
  }
}

proof fn same_sum(
  operands: [Operand],
  summed: [Letter],
  first: Assignment,
  second: Assignment,
  dimension: Size,
) {
  require agree(first, second, operands, summed)
  claim sum_over(operands, summed, first, dimension)
    == sum_over(operands, summed, second, dimension)
  decreases summed.size

  if summed.first() is some(letter) {
    rest = summed[1..]
    prove every k: Size {
      sum_over(operands, rest, assigned(first, letter, k), dimension)
        == sum_over(operands, rest, assigned(second, letter, k), dimension)
    } by {
      same_sum(operands, rest, assigned(first, letter, k), assigned(second, letter, k), dimension)
    }
  } else {
    same_product(operands, first, second)
  }
}

// Why a lookup finds just the components that fit.

spec fn index_in(table: Sparse, position: Int) -> [Size] {
  if 0 <= position < table.nonzero.size { table.nonzero.key_at(position) } else { [] }
}

spec fn picked(index: [Size], slots: [Size]) -> [Size] { slots.map(slot => index.get(slot) else 0) }

spec fn are_shared(slots: [Size], letters: [Letter], earlier: [Operand]) -> Bool {
  every slot: Size {
    slots.has(slot) == (slot < letters.size and is_mentioned(earlier, letters[slot]))
  }
}

spec fn group_at(groups: Map<Index, List<Size>>, key: [Size]) -> [Size] { groups.get(key) else [] }

// Each of the table's first `count` components is in its own group, once.
spec fn are_grouped(
  groups: Map<Index, List<Size>>,
  slots: [Size],
  table: Sparse,
  count: Int,
) -> Bool {
  every key: Index {
    group_at(groups, key).all_distinct(position => position) and every position: Size {
      group_at(groups, key).has(position)
        == (position < count and picked(index_in(table, position), slots) == key)
    }
  }
}

spec fn Product.is_lookup(self, lookup: Lookup, at: Int) -> Bool {
  opaque
  operand = @operands.get(at) else return false
  are_shared(lookup.slots, operand.letters, @operands[..at])
    and are_grouped(lookup.groups, lookup.slots, operand.table, operand.table.nonzero.size)
    and operand.has_indexes_within(@dimension)
}

spec fn Operand.has_indexes_within(self, dimension: Size) -> Bool {
  every position in 0..@table.nonzero.size {
    is_index(index_in(@table, position), @letters.size, dimension)
  }
}

spec fn Product.are_lookups(self, lookups: [Lookup]) -> Bool {
  lookups.size == @operands.size and every at, lookup in lookups { @is_lookup(lookup, at) }
}

// This component of operand `at` agrees with `start` on the earlier operands' letters.
spec fn Product.fits(self, start: Assignment, at: Size, position: Size) -> Bool {
  operand = @operands.get(at) else return false
  index = index_in(operand.table, position)
  position < operand.table.nonzero.size
    and is_index(index, operand.letters.size, @dimension)
    and every slot, letter in operand.letters {
      if is_mentioned(@operands[..at], letter) { index[slot] == start[letter] }
    }
}

spec fn Product.are_fitting(self, start: Assignment, at: Size, positions: [Size]) -> Bool {
  at < @operands.size
    and positions.all_distinct(position => position)
    and @operands[at].has_indexes_within(@dimension)
    and every position: Size { positions.has(position) == @fits(start, at, position) }
}

proof fn Product.group_fits(self, lookup: Lookup, at: Size, start: Assignment, positions: [Size]) {
  require at < @operands.size, @is_lookup(lookup, at)
  require positions
    == group_at(lookup.groups, picked(index_at(@operands[at].letters, start), lookup.slots))
  claim @are_fitting(start, at, positions)

  prove every position: Size { positions.has(position) == @fits(start, at, position) } by {
    same_picks(
      index_in(@operands[at].table, position),
      index_at(@operands[at].letters, start),
      lookup.slots,
    )
  }
}

proof fn same_picks(first: [Size], second: [Size], slots: [Size]) {
  claim (picked(first, slots) == picked(second, slots))
    == every slot in slots { (first.get(slot) else 0) == (second.get(slot) else 0) }
}

spec fn is_extended(next: Assignment, start: Assignment, letters: [Letter], index: [Size]) -> Bool {
  index_at(letters, next) == index
    and every letter: Letter { letters.has(letter) or next[letter] == start[letter] }
}

proof fn Product.next_fits(self, start: Assignment, at: Size, position: Size, next: Assignment) {
  require at < @operands.size, @fits(start, at, position), is_within(start, @dimension)
  require is_extended(next, start, @operands[at].letters, index_in(@operands[at].table, position))
  claim is_within(next, @dimension) and agree(start, next, @operands[..at], [])
  claim product_of(@operands[..at + 1], next) == product_of(@operands[..at], start)
    .times(@operands[at].table.nonzero.value_at(position).exact())

  same_product(@operands[..at], start, next)
}

// Why each term that isn't zero is added once.

// The terms that agree with `start` on the first `at` operands. If there are `positions`, they
// also have one of those components of the next operand.
spec data Terms { start: Assignment, at: Int, positions: List<Size>? }

spec fn terms_from(start: Assignment, at: Int) -> Terms { Terms { start, at, positions: none } }

spec fn terms_through(start: Assignment, at: Int, positions: [Size]) -> Terms {
  Terms { start, at, positions }
}

spec fn Product.is_among(self, terms: Terms, assignment: Assignment) -> Bool {
  0 <= terms.at <= @operands.size
    and agree(terms.start, assignment, @operands[..terms.at], [])
    and if terms.positions is some(positions) {
      @operands.get(terms.at) is some(operand) and any position in positions {
        index_in(operand.table, position) == index_at(operand.letters, assignment)
      }
    }
}

spec fn Product.term(self, terms: Terms, assignment: Assignment) -> Rational {
  opaque
  if @is_among(terms, assignment) { product_of(@operands, assignment) } else { Rational.zero() }
}

// This is `sum_over` with only some of its terms.
spec fn Product.subtotal(self, terms: Terms, summed: [Letter], assignment: Assignment) -> Rational {
  decreases summed.size

  letter = summed.first() else return @term(terms, assignment)
  sum_of(
    range_list(0, @dimension)
      .map(k => @subtotal(terms, summed[1..], assigned(assignment, letter, k)))
  )
}

// The part of a subtotal in which the outermost letter stands for `k`.
spec fn Product.slice(
  self,
  terms: Terms,
  summed: [Letter],
  assignment: Assignment,
  k: Size,
) -> Rational {
  letter = summed.first() else return Rational.zero()
  @subtotal(terms, summed[1..], assigned(assignment, letter, k))
}

proof fn Product.as_slices(self, terms: Terms, summed: [Letter], assignment: Assignment) {
  require summed.size > 0
  claim @subtotal(terms, summed, assignment)
    == total(@dimension, k => @slice(terms, summed, assignment, k))

  slices = range_list(0, @dimension)
    .map(k => @subtotal(terms, summed[1..], assigned(assignment, summed[0], k)))
  rational.sum_is_total(slices, @dimension, k => @slice(terms, summed, assignment, k))
}

proof fn Product.nothing_is_chosen(
  self,
  start: Assignment,
  summed: [Letter],
  assignment: Assignment,
) {
  claim @subtotal(terms_from(start, 0), summed, assignment)
    == sum_over(@operands, summed, assignment, @dimension)
  decreases summed.size

  if summed.first() is some(letter) {
    axes = range_list(0, @dimension)
    ours =
      axes.map(k => @subtotal(terms_from(start, 0), summed[1..], assigned(assignment, letter, k)))
    whole =
      axes.map(k => sum_over(@operands, summed[1..], assigned(assignment, letter, k), @dimension))
    prove every k in 0..@dimension { ours[k] == whole[k] } by {
      @nothing_is_chosen(start, summed[1..], assigned(assignment, letter, k))
    }
  }
}

proof fn Product.no_terms(self, terms: Terms, summed: [Letter], assignment: Assignment) {
  require every other: Assignment { @term(terms, other) == Rational.zero() }
  claim @subtotal(terms, summed, assignment) == Rational.zero()
  decreases summed.size

  if summed.first() is some(letter) {
    prove every k: Size { @slice(terms, summed, assignment, k) == Rational.zero() } by {
      @no_terms(terms, summed[1..], assigned(assignment, letter, k))
    }

    @as_slices(terms, summed, assignment)
    rational.total_of_zeros(@dimension, k => @slice(terms, summed, assignment, k))
  }
}

proof fn Product.terms_add_up(
  self,
  both: Terms,
  first: Terms,
  second: Terms,
  summed: [Letter],
  assignment: Assignment,
) {
  require every other: Assignment {
    @term(both, other) == @term(first, other).plus(@term(second, other))
  }

  claim @subtotal(both, summed, assignment)
    == @subtotal(first, summed, assignment).plus(@subtotal(second, summed, assignment))
  decreases summed.size

  if summed.first() is some(letter) {
    prove every k: Size {
      @slice(both, summed, assignment, k)
        == @slice(first, summed, assignment, k).plus(@slice(second, summed, assignment, k))
    } by {
      @terms_add_up(both, first, second, summed[1..], assigned(assignment, letter, k))
    }

    @as_slices(both, summed, assignment)
    rational.total_of_sums(
      @dimension,
      k => @slice(first, summed, assignment, k),
      k => @slice(second, summed, assignment, k),
      k => @slice(both, summed, assignment, k),
    )
  }
}

proof fn Product.one_term(self, start: Assignment, summed: [Letter], assignment: Assignment) {
  require is_within(start, @dimension), summed.all_distinct(letter => letter)
  require every letter in summed { is_mentioned(@operands, letter) }
  claim @subtotal(terms_from(start, @operands.size), summed, assignment)
    == if agree(start, assignment, @operands, summed) {
      product_of(@operands, start)
    } else {
      Rational.zero()
    }

  decreases summed.size

  terms = terms_from(start, @operands.size)
  does_agree = agree(start, assignment, @operands, summed)
  if summed.first() is some(letter) {
    prove every k: Size {
      @slice(terms, summed, assignment, k)
        == if does_agree and k == start[letter] {
          product_of(@operands, start)
        } else {
          Rational.zero()
        }
    } by {
      @one_term(start, summed[1..], assigned(assignment, letter, k))
    }

    @as_slices(terms, summed, assignment)
    rational.total_of_one_term(@dimension, k => @slice(terms, summed, assignment, k), start[letter])
  } else if does_agree {
    same_product(@operands, start, assignment)
  }
}

spec fn Product.gain_at(
  self,
  table: Sparse,
  before: Sparse,
  terms: Terms,
  assignment: Assignment,
) -> Bool {
  index = index_at(@free, assignment)
  table.exact(index) == before.exact(index).plus(@subtotal(terms, @summed, assignment))
}

spec fn Product.has_gained(self, table: Sparse, before: Sparse, terms: Terms) -> Bool {
  every assignment: Assignment { @gain_at(table, before, terms, assignment) }
}

proof fn Product.gains_one_term(self, table: Sparse, before: Sparse, start: Assignment) {
  spec index = index_at(@free, start)

  require is_within(start, @dimension)
  require table.exact(index) == before.exact(index).plus(product_of(@operands, start))
  require every other: Index { other == index or table.exact(other) == before.exact(other) }

  claim @has_gained(table, before, terms_from(start, @operands.size))

  prove every assignment: Assignment {
    @gain_at(table, before, terms_from(start, @operands.size), assignment)
  } by {
    @one_term(start, @summed, assignment)
    @index_decides(start, assignment)
    rational.units(before.exact(index_at(@free, assignment)))
  }
}

proof fn Product.index_decides(self, first: Assignment, second: Assignment) {
  claim agree(first, second, @operands, @summed)
    == (index_at(@free, first) == index_at(@free, second))
}

proof fn same_index(letters: [Letter], first: Assignment, second: Assignment) {
  claim (index_at(letters, first) == index_at(letters, second))
    == every letter in letters { first[letter] == second[letter] }
}

proof fn Product.gains_nothing(self, table: Sparse, start: Assignment, at: Size) {
  claim @has_gained(table, table, terms_through(start, at, []))

  prove every assignment: Assignment {
    @gain_at(table, table, terms_through(start, at, []), assignment)
  } by {
    @no_terms(terms_through(start, at, []), @summed, assignment)
  }
}

proof fn Product.gains_add_up(
  self,
  table: Sparse,
  middle: Sparse,
  before: Sparse,
  both: Terms,
  first: Terms,
  second: Terms,
) {
  require @has_gained(middle, before, first), @has_gained(table, middle, second)
  require every other: Assignment { @is_split(both, first, second, other) }
  claim @has_gained(table, before, both)

  prove every assignment: Assignment { @gain_at(table, before, both, assignment) } by {
    @terms_add_up(both, first, second, @summed, assignment)
    rational.plus_associative(
      before.exact(index_at(@free, assignment)),
      @subtotal(first, @summed, assignment),
      @subtotal(second, @summed, assignment),
    )
  }
}

// Unless this term is zero, it's among `both` just when it's among exactly one of the others.
spec fn Product.is_split(
  self,
  both: Terms,
  first: Terms,
  second: Terms,
  assignment: Assignment,
) -> Bool {
  (is_first, is_second) = (@is_among(first, assignment), @is_among(second, assignment))
  product_of(@operands, assignment) == Rational.zero()
    or (@is_among(both, assignment) == (is_first or is_second) and not (is_first and is_second))
}

proof fn Product.gains_more(
  self,
  table: Sparse,
  middle: Sparse,
  before: Sparse,
  start: Assignment,
  at: Size,
  positions: [Size],
  count: Size,
  next: Assignment,
) {
  require count < positions.size, @are_fitting(start, at, positions)
  require agree(start, next, @operands[..at], [])
  require index_at(@operands[at].letters, next) == index_in(@operands[at].table, positions[count])
  require @has_gained(middle, before, terms_through(start, at, positions[..count]))
  require @has_gained(table, middle, terms_from(next, at + 1))
  claim @has_gained(table, before, terms_through(start, at, positions[..count + 1]))

  operand = @operands[at]
  index = index_in(operand.table, positions[count])
  first = terms_through(start, at, positions[..count])
  second = terms_from(next, at + 1)
  both = terms_through(start, at, positions[..count + 1])
  prove every other: Assignment { @is_split(both, first, second, other) } by {
    same_index(operand.letters, next, other)
    prove @is_among(second, other)
      == (agree(start, other, @operands[..at], []) and index_at(operand.letters, other) == index)
  }

  @gains_add_up(table, middle, before, both, first, second)
}

proof fn Product.gains_no_more(
  self,
  table: Sparse,
  before: Sparse,
  start: Assignment,
  at: Size,
  positions: [Size],
  count: Size,
) {
  require count < positions.size, at < @operands.size
  require every other: Assignment {
    index_at(@operands[at].letters, other) != index_in(@operands[at].table, positions[count])
  }

  require @has_gained(table, before, terms_through(start, at, positions[..count]))
  claim @has_gained(table, before, terms_through(start, at, positions[..count + 1]))

  first = terms_through(start, at, positions[..count])
  both = terms_through(start, at, positions[..count + 1])
  @gains_nothing(table, start, at)
  @gains_add_up(table, table, before, both, first, terms_through(start, at, []))
}

proof fn Product.gains_all(
  self,
  table: Sparse,
  before: Sparse,
  start: Assignment,
  at: Size,
  positions: [Size],
) {
  require @are_fitting(start, at, positions),
    @has_gained(table, before, terms_through(start, at, positions))
  claim @has_gained(table, before, terms_from(start, at))

  (found, nothing) = (terms_through(start, at, positions), terms_through(start, at, []))
  prove every other: Assignment { @is_split(terms_from(start, at), found, nothing, other) } by {
    @others_are_zero(start, at, positions, other)
  }

  @gains_nothing(table, start, at)
  @gains_add_up(table, table, before, terms_from(start, at), found, nothing)
}

proof fn Product.others_are_zero(
  self,
  start: Assignment,
  at: Size,
  positions: [Size],
  other: Assignment,
) {
  require @are_fitting(start, at, positions)
  claim if agree(start, other, @operands[..at], []) {
    @is_among(terms_through(start, at, positions), other)
      or product_of(@operands, other) == Rational.zero()
  }

  operand = @operands[at]
  if operand.table.nonzero.position(index_at(operand.letters, other)) is some(position) {
    prove index_in(operand.table, position) == index_at(operand.letters, other)
  } else {
    zero_factor(@operands, at, other)
  }
}

proof fn zero_factor(operands: [Operand], at: Int, assignment: Assignment) {
  require 0 <= at < operands.size, operands[at].at(assignment) == Rational.zero()
  claim product_of(operands, assignment) == Rational.zero()

  last = operands.size - 1
  rational.units(operands[last].at(assignment))
  rational.units(product_of(operands[..last], assignment))
  if at < last { zero_factor(operands[..last], at, assignment) }
}

proof fn Product.zeros_give_zeros(self, at: Int) {
  require 0 <= at < @operands.size, @operands[at].table.nonzero.is_empty()
  claim every assignment: Assignment {
    sum_over(@operands, @summed, assignment, @dimension) == Rational.zero()
  } by {
    prove every other: Assignment { product_of(@operands, other) == Rational.zero() } by {
      zero_factor(@operands, at, other)
    }

    @no_terms(terms_from(assignment, 0), @summed, assignment)
    @nothing_is_chosen(assignment, @summed, assignment)
  }
}

// Why separate sums can be written as one.

pub proof fn alone(operand: Operand) {
  claim every assignment: Assignment { product_of([operand], assignment) == operand.at(assignment) }
}

proof fn products_multiply(first: [Operand], second: [Operand], assignment: Assignment) {
  claim product_of(first + second, assignment)
    == product_of(first, assignment).times(product_of(second, assignment))

  if second.last() is some(last) {
    earlier = second[..second.size - 1]
    products_multiply(first, earlier, assignment)
    rational.times_associative(
      product_of(first, assignment),
      product_of(earlier, assignment),
      last.at(assignment),
    )
  }
}

pub proof fn sums_multiply(
  first: [Operand],
  outer: [Letter],
  second: [Operand],
  inner: [Letter],
  assignment: Assignment,
  dimension: Size,
) {
  require every letter in outer { not is_mentioned(second, letter) }
  require every letter in inner { not is_mentioned(first, letter) }
  claim sum_over(first + second, outer + inner, assignment, dimension)
    == sum_over(first, outer, assignment, dimension)
      .times(sum_over(second, inner, assignment, dimension))
  decreases outer.size + inner.size

  both = first + second
  if outer.first() is some(letter) {
    (rest, later) = ((outer + inner)[1..], outer[1..])
    scale = sum_over(second, inner, assignment, dimension)
    prove every k: Size {
      sum_over(both, rest, assigned(assignment, letter, k), dimension)
        == scale.times(sum_over(first, later, assigned(assignment, letter, k), dimension))
    } by {
      next = assigned(assignment, letter, k)
      sums_multiply(first, later, second, inner, next, dimension)
      same_sum(second, inner, assignment, next, dimension)
    }

    as_total(both, outer + inner, assignment, dimension)
    as_total(first, outer, assignment, dimension)
    rational.total_scaled(
      dimension,
      scale,
      k => sum_over(first, later, assigned(assignment, letter, k), dimension),
      k => sum_over(both, rest, assigned(assignment, letter, k), dimension),
    )
    rational.commutative(scale, sum_over(first, outer, assignment, dimension))
  } else if inner.first() is some(letter) {
    later = inner[1..]
    prove outer + inner == inner and outer + later == later
    scale = product_of(first, assignment)
    prove every k: Size {
      sum_over(both, later, assigned(assignment, letter, k), dimension)
        == scale.times(sum_over(second, later, assigned(assignment, letter, k), dimension))
    } by {
      next = assigned(assignment, letter, k)
      sums_multiply(first, outer, second, later, next, dimension)
      same_product(first, assignment, next)
    }

    as_total(second, inner, assignment, dimension)
    rational.total_scaled(
      dimension,
      scale,
      k => sum_over(second, later, assigned(assignment, letter, k), dimension),
      k => sum_over(both, later, assigned(assignment, letter, k), dimension),
    )
  } else {
    products_multiply(first, second, assignment)
  }
}

// Why a pair of operands can be summed first.

spec data Split {
  operands: List<Operand>,
  pair: List<Operand>,
  others: List<Operand>,
  inner: List<Letter>,
  joined: Operand,
  dimension: Size,
}

spec fn Split.is_sound(self) -> Bool {
  (every letter in @inner { not is_mentioned(@others, letter) })
    and (every assignment: Assignment {
      product_of(@operands, assignment)
        == product_of(@others, assignment).times(product_of(@pair, assignment))
    })
    and every assignment: Assignment {
      if is_within(assignment, @dimension) {
        @joined.at(assignment) == sum_over(@pair, @inner, assignment, @dimension)
      }
    }
}

proof fn Split.keeps_sum(self, summed: [Letter], outer: [Letter]) {
  require @is_sound(), summed.all_distinct(letter => letter), are_separate(@inner, outer)
  require every letter: Letter {
    summed.has(letter) == (outer.has(letter) or @inner.has(letter))
  }

  claim every assignment: Assignment {
    if is_within(assignment, @dimension) {
      sum_over(@others + [@joined], outer, assignment, @dimension)
        == sum_over(@operands, summed, assignment, @dimension)
    }
  } by {
    order_is_free(@operands, summed, outer + @inner, assignment, @dimension)
    @outer_sums_agree(outer, assignment)
  }
}

proof fn pair_splits_off(operands: [Operand], chosen: Letter) {
  spec pair = operands.filter(operand => operand.letters.has(chosen))
  spec others = operands.filter(operand => not operand.letters.has(chosen))
  claim every assignment: Assignment {
    product_of(operands, assignment)
      == product_of(others, assignment).times(product_of(pair, assignment))
  } by {
    product_splits(operands, chosen, assignment)
  }
}

proof fn product_splits(operands: [Operand], chosen: Letter, assignment: Assignment) {
  spec pair = operands.filter(operand => operand.letters.has(chosen))
  spec others = operands.filter(operand => not operand.letters.has(chosen))
  claim product_of(operands, assignment)
    == product_of(others, assignment).times(product_of(pair, assignment))

  if operands.last() is some(last) {
    earlier = operands[..operands.size - 1]
    product_splits(earlier, chosen, assignment)
    earlier_pair = earlier.filter(operand => operand.letters.has(chosen))
    earlier_others = earlier.filter(operand => not operand.letters.has(chosen))
    either_takes_a_factor(earlier_others, earlier_pair, last, assignment)
  }
}

proof fn either_takes_a_factor(
  first: [Operand],
  second: [Operand],
  last: Operand,
  assignment: Assignment,
) {
  spec a = product_of(first, assignment)
  spec b = product_of(second, assignment)
  spec c = last.at(assignment)
  claim a.times(b).times(c) == product_of(first + [last], assignment).times(b)
  claim a.times(b).times(c) == a.times(product_of(second + [last], assignment))

  rational.times_associative(a, b, c)
  rational.times_associative(a, c, b)
}

proof fn Split.others_factor_out(self, inner: [Letter], assignment: Assignment) {
  require @is_sound(), every letter in inner { not is_mentioned(@others, letter) }
  claim sum_over(@operands, inner, assignment, @dimension)
    == product_of(@others, assignment).times(sum_over(@pair, inner, assignment, @dimension))
  decreases inner.size

  if inner.first() is some(letter) {
    rest = inner[1..]
    scale = product_of(@others, assignment)
    prove every k: Size {
      sum_over(@operands, rest, assigned(assignment, letter, k), @dimension)
        == scale.times(sum_over(@pair, rest, assigned(assignment, letter, k), @dimension))
    } by {
      @others_factor_out(rest, assigned(assignment, letter, k))
      same_product(@others, assignment, assigned(assignment, letter, k))
    }

    as_total(@operands, inner, assignment, @dimension)
    rational.total_scaled(
      @dimension,
      scale,
      k => sum_over(@pair, rest, assigned(assignment, letter, k), @dimension),
      k => sum_over(@operands, rest, assigned(assignment, letter, k), @dimension),
    )
  }
}

proof fn Split.outer_sums_agree(self, outer: [Letter], assignment: Assignment) {
  require @is_sound(), is_within(assignment, @dimension)
  claim sum_over(@others + [@joined], outer, assignment, @dimension)
    == sum_over(@operands, outer + @inner, assignment, @dimension)
  decreases outer.size

  if outer.first() is some(letter) {
    (fewer, rest, all) = (@others + [@joined], outer[1..], outer[1..] + @inner)
    as_total(fewer, outer, assignment, @dimension)
    prove every k in 0..@dimension {
      sum_over(fewer, rest, assigned(assignment, letter, k), @dimension)
        == sum_over(@operands, all, assigned(assignment, letter, k), @dimension)
    } by {
      @outer_sums_agree(rest, assigned(assignment, letter, k))
    }

    rational.total_same(
      @dimension,
      k => sum_over(fewer, rest, assigned(assignment, letter, k), @dimension),
      k => sum_over(@operands, all, assigned(assignment, letter, k), @dimension),
    )
  } else {
    @others_factor_out(@inner, assignment)
  }
}

// Two sums over the same outermost letter are equal if what's inside them always is.
proof fn same_inside(
  operands: [Operand],
  first: [Letter],
  second: [Letter],
  assignment: Assignment,
  dimension: Size,
) {
  require first.size > 0, second.size > 0, first[0] == second[0]
  require every next: Assignment {
    sum_over(operands, first[1..], next, dimension)
      == sum_over(operands, second[1..], next, dimension)
  }

  claim sum_over(operands, first, assignment, dimension)
    == sum_over(operands, second, assignment, dimension)
}

proof fn order_is_free(
  operands: [Operand],
  first: [Letter],
  second: [Letter],
  assignment: Assignment,
  dimension: Size,
) {
  require first.all_distinct(letter => letter), second.all_distinct(letter => letter)
  require every letter: Letter { first.has(letter) == second.has(letter) }
  claim sum_over(operands, first, assignment, dimension)
    == sum_over(operands, second, assignment, dimension)
  decreases first.size

  if first.first() is some(letter) and second.find(letter) is some(at) {
    rest = second.without(at)
    prove every next: Assignment {
      sum_over(operands, first[1..], next, dimension) == sum_over(operands, rest, next, dimension)
    } by {
      order_is_free(operands, first[1..], rest, next, dimension)
    }

    same_inside(operands, first, [letter] + rest, assignment, dimension)
    moves_to_front(operands, second, at, assignment, dimension)
  }
}

proof fn moves_to_front(
  operands: [Operand],
  summed: [Letter],
  at: Int,
  assignment: Assignment,
  dimension: Size,
) {
  require 0 <= at < summed.size, summed.all_distinct(letter => letter)
  claim sum_over(operands, summed, assignment, dimension)
    == sum_over(operands, [summed[at]] + summed.without(at), assignment, dimension)
  decreases at

  if at > 0 {
    (first, moved, rest) = (summed[0], summed[at], summed[1..].without(at - 1))
    prove every next: Assignment {
      sum_over(operands, summed[1..], next, dimension)
        == sum_over(operands, [moved] + rest, next, dimension)
    } by {
      moves_to_front(operands, summed[1..], at - 1, next, dimension)
    }

    prove ([first] + ([moved] + rest))[1..] == [moved] + rest
    same_inside(operands, summed, [first] + ([moved] + rest), assignment, dimension)
    Swapped { operands, first, second: moved, rest, assignment, dimension }.agree()
    prove summed.without(at) == [first] + rest
  }
}

// A sum whose two outermost letters are taken in either order.
spec data Swapped {
  operands: List<Operand>,
  first: Letter,
  second: Letter,
  rest: List<Letter>,
  assignment: Assignment,
  dimension: Size,
}

spec fn Swapped.cell(self, i: Size, j: Size) -> Rational {
  sum_over(@operands, @rest, assigned(assigned(@assignment, @first, i), @second, j), @dimension)
}

proof fn Swapped.agree(self) {
  require @first != @second
  claim sum_over(@operands, [@first] + ([@second] + @rest), @assignment, @dimension)
    == sum_over(@operands, [@second] + ([@first] + @rest), @assignment, @dimension)

  (by_second, by_first) = ([@second] + @rest, [@first] + @rest)
  prove every i: Size {
    sum_over(@operands, by_second, assigned(@assignment, @first, i), @dimension)
      == total(@dimension, j => @cell(i, j))
  } by {
    @row(i)
  }

  prove every j: Size {
    sum_over(@operands, by_first, assigned(@assignment, @second, j), @dimension)
      == total(@dimension, i => @cell(i, j))
  } by {
    @column(j)
  }

  as_total(@operands, [@first] + by_second, @assignment, @dimension)
  as_total(@operands, [@second] + by_first, @assignment, @dimension)
  rational.totals_swap(
    @dimension,
    @dimension,
    (i, j) => @cell(i, j),
    i => sum_over(@operands, by_second, assigned(@assignment, @first, i), @dimension),
    j => sum_over(@operands, by_first, assigned(@assignment, @second, j), @dimension),
  )
}

proof fn Swapped.row(self, i: Size) {
  spec start = assigned(@assignment, @first, i)
  claim sum_over(@operands, [@second] + @rest, start, @dimension)
    == total(@dimension, j => @cell(i, j))

  as_total(@operands, [@second] + @rest, start, @dimension)
  rational.total_same(
    @dimension,
    j => sum_over(@operands, @rest, assigned(start, @second, j), @dimension),
    j => @cell(i, j),
  )
}

proof fn Swapped.column(self, j: Size) {
  spec start = assigned(@assignment, @second, j)

  require @first != @second

  claim sum_over(@operands, [@first] + @rest, start, @dimension)
    == total(@dimension, i => @cell(i, j))

  as_total(@operands, [@first] + @rest, start, @dimension)

  rational.total_same(
    @dimension,
    i => sum_over(@operands, @rest, assigned(start, @first, i), @dimension),
    i => @cell(i, j),
  )
}
