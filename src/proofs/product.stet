part of product

// The first `count` terms of the outermost sum, which is over `letter`.
spec fn sum_below(
  count: Size,
  operands: [Operand],
  letter: Letter,
  rest: [Letter],
  assignment: Assignment,
  dimension: Size,
) -> Rational {
  total(count, k => sum_over(operands, rest, assigned(assignment, letter, k), dimension))
}

proof fn as_total(operands: [Operand], summed: [Letter], assignment: Assignment, dimension: Size) {
  require summed.size > 0
  claim sum_over(operands, summed, assignment, dimension)
    == sum_below(dimension, operands, summed[0], summed[1..], assignment, dimension)

  (letter, rest) = (summed[0], summed[1..])
  terms = range_list(0, dimension)
    .map(k => sum_over(operands, summed[1..], assigned(assignment, letter, k), dimension))
  rational.sum_is_total(
    terms,
    dimension,
    k => sum_over(operands, rest, assigned(assignment, letter, k), dimension),
  )
}

spec fn agree(
  first: Assignment,
  second: Assignment,
  operands: [Operand],
  except: [Letter],
) -> Bool {
  every letter: Letter {
    if is_mentioned(operands, letter) and not except.has(letter) { first[letter] == second[letter] }
  }
}

proof fn same_product(operands: [Operand], first: Assignment, second: Assignment) {
  require agree(first, second, operands, [])
  claim product_of(operands, first) == product_of(operands, second)

  if operands.last() is some(last) {
    same_product(operands[..operands.size - 1], first, second)
    prove index_at(last.letters, first) == index_at(last.letters, second)
  }
}

proof fn same_sum(
  operands: [Operand],
  summed: [Letter],
  first: Assignment,
  second: Assignment,
  dimension: Size,
) {
  require agree(first, second, operands, summed)
  claim sum_over(operands, summed, first, dimension)
    == sum_over(operands, summed, second, dimension)
  decreases summed.size

  if summed.first() is some(letter) {
    rest = summed[1..]
    prove every k: Size {
      sum_over(operands, rest, assigned(first, letter, k), dimension)
        == sum_over(operands, rest, assigned(second, letter, k), dimension)
    } by {
      same_sum(operands, rest, assigned(first, letter, k), assigned(second, letter, k), dimension)
    }

    rational.total_same(
      dimension,
      k => sum_over(operands, rest, assigned(first, letter, k), dimension),
      k => sum_over(operands, rest, assigned(second, letter, k), dimension),
    )
  } else {
    same_product(operands, first, second)
  }
}

// Why loops can be skipped.

spec fn Operand.fits(self, index: [Size], assignment: Assignment, open: [Letter]) -> Bool {
  index.size == @letters.size
    and every slot, letter in @letters { open.has(letter) or index[slot] == assignment[letter] }
}

spec fn Operand.is_covered(
  self,
  indexes: [[Size]],
  assignment: Assignment,
  open: [Letter],
) -> Bool {
  every index, _ in @table.nonzero {
    if @fits(index, assignment, open) { indexes.has(index) }
  }
}

spec fn Product.is_covered(self, matches: Matches, assignment: Assignment, open: [Letter]) -> Bool {
  matches.size == @operands.size
    and every at, operand in @operands { operand.is_covered(matches[at], assignment, open) }
}

spec fn Operand.is_narrowed(
  self,
  before: [[Size]],
  after: [[Size]],
  letter: Letter,
  coordinate: Size,
) -> Bool {
  every index in before {
    after.has(index) or (@letters.find(letter) is some(slot) and index.get(slot) != coordinate)
  }
}

spec fn Product.is_narrowed(
  self,
  before: Matches,
  after: Matches,
  letter: Letter,
  coordinate: Size,
) -> Bool {
  before.size == @operands.size
    and after.size == @operands.size
    and every at, operand in @operands {
      operand.is_narrowed(before[at], after[at], letter, coordinate)
    }
}

proof fn Product.stays_covered(
  self,
  before: Matches,
  after: Matches,
  assignment: Assignment,
  open: [Letter],
  rest: [Letter],
  coordinate: Size,
) {
  require open.size > 0, rest == open[1..], not rest.has(open[0])
  require @is_covered(before, assignment, open), @is_narrowed(before, after, open[0], coordinate)
  claim @is_covered(after, assigned(assignment, open[0], coordinate), rest)

  next = assigned(assignment, open[0], coordinate)
  prove every at, operand in @operands { operand.is_covered(after[at], next, rest) } by {
    operand.stays_covered(before[at], after[at], assignment, open, coordinate)
  }
}

proof fn Operand.stays_covered(
  self,
  before: [[Size]],
  after: [[Size]],
  assignment: Assignment,
  open: [Letter],
  coordinate: Size,
) {
  require open.size > 0, not open[1..].has(open[0])
  require @is_covered(before, assignment, open), @is_narrowed(before, after, open[0], coordinate)
  claim @is_covered(after, assigned(assignment, open[0], coordinate), open[1..])
}

proof fn zero_factor(operands: [Operand], at: Int, assignment: Assignment) {
  require 0 <= at < operands.size, operands[at].at(assignment) == Rational.zero()
  claim product_of(operands, assignment) == Rational.zero()

  last = operands.size - 1
  rational.units(operands[last].at(assignment))
  rational.units(product_of(operands[..last], assignment))
  if at < last { zero_factor(operands[..last], at, assignment) }
}

proof fn Product.nothing_to_add(
  self,
  matches: Matches,
  start: Assignment,
  open: [Letter],
  assignment: Assignment,
  summed: [Letter],
) {
  require @is_covered(matches, start, open), matches.any(indexes => indexes.is_empty())
  require agree(start, assignment, @operands, open), every letter in summed { open.has(letter) }
  claim sum_over(@operands, summed, assignment, @dimension) == Rational.zero()
  decreases summed.size

  if summed.first() is some(letter) {
    rest = summed[1..]
    prove every k: Size {
      sum_over(@operands, rest, assigned(assignment, letter, k), @dimension) == Rational.zero()
    } by {
      @nothing_to_add(matches, start, open, assigned(assignment, letter, k), rest)
    }

    as_total(@operands, summed, assignment, @dimension)
    rational.total_of_zeros(
      @dimension,
      k => sum_over(@operands, rest, assigned(assignment, letter, k), @dimension),
    )
  } else if matches.find_where(indexes => indexes.is_empty()) is some(at) {
    operand = @operands[at]
    prove every letter in operand.letters { is_mentioned(@operands, letter) }
    zero_factor(@operands, at, assignment)
  }
}

// Why every component is filled in.

spec fn Product.at(self, assignment: Assignment) -> Rational {
  sum_over(@operands, @summed, assignment, @dimension)
}

spec fn Product.only_improves(self, table: Sparse, before: Sparse) -> Bool {
  every assignment: Assignment {
    index = index_at(@free, assignment)
    table.exact(index) == before.exact(index) or table.exact(index) == @at(assignment)
  }
}

spec fn Product.is_done(self, table: Sparse, assignment: Assignment) -> Bool {
  table.exact(index_at(@free, assignment)) == @at(assignment) or @at(assignment) == Rational.zero()
}

// Some choice of the `open` letters gives the free letters of `other`.
spec fn Product.leads_to(self, start: Assignment, open: [Letter], other: Assignment) -> Bool {
  opaque
  is_within(other, @dimension)
    and every letter in @free { open.has(letter) or start[letter] == other[letter] }
}

proof fn Product.nothing_to_fill(self, matches: Matches, start: Assignment, open: [Letter]) {
  require @is_covered(matches, start, open + @summed), matches.any(indexes => indexes.is_empty())
  claim every other: Assignment {
    if @leads_to(start, open, other) { @at(other) == Rational.zero() }
  } by {
    @nothing_to_add(matches, start, open + @summed, other, @summed)
  }
}

proof fn Product.index_decides(self, start: Assignment) {
  claim every other: Assignment {
    if @leads_to(start, [], other) { index_at(@free, other) == index_at(@free, start) }
  }

  claim every other: Assignment {
    if index_at(@free, other) == index_at(@free, start) { @at(other) == @at(start) }
  } by {
    same_sum(@operands, @summed, other, start, @dimension)
  }
}

// Why a pair of operands can be summed first.

spec data Split {
  operands: List<Operand>,
  pair: List<Operand>,
  others: List<Operand>,
  inner: List<Letter>,
  joined: Operand,
  dimension: Size,
}

spec fn Split.is_sound(self) -> Bool {
  (every letter in @inner { not is_mentioned(@others, letter) })
    and (every assignment: Assignment {
      product_of(@operands, assignment)
        == product_of(@others, assignment).times(product_of(@pair, assignment))
    })
    and every assignment: Assignment {
      if is_within(assignment, @dimension) {
        @joined.at(assignment) == sum_over(@pair, @inner, assignment, @dimension)
      }
    }
}

proof fn Split.keeps_sum(self, summed: [Letter], outer: [Letter]) {
  require @is_sound(), summed.all_distinct(letter => letter), are_separate(@inner, outer)
  require every letter: Letter {
    summed.has(letter) == (outer.has(letter) or @inner.has(letter))
  }

  claim every assignment: Assignment {
    if is_within(assignment, @dimension) {
      sum_over(@others + [@joined], outer, assignment, @dimension)
        == sum_over(@operands, summed, assignment, @dimension)
    }
  } by {
    order_is_free(@operands, summed, outer + @inner, assignment, @dimension)
    @outer_sums_agree(outer, assignment)
  }
}

proof fn pair_splits_off(operands: [Operand], chosen: Letter) {
  spec pair = operands.filter(operand => operand.letters.has(chosen))
  spec others = operands.filter(operand => not operand.letters.has(chosen))
  claim every assignment: Assignment {
    product_of(operands, assignment)
      == product_of(others, assignment).times(product_of(pair, assignment))
  } by {
    product_splits(operands, chosen, assignment)
  }
}

proof fn product_splits(operands: [Operand], chosen: Letter, assignment: Assignment) {
  spec pair = operands.filter(operand => operand.letters.has(chosen))
  spec others = operands.filter(operand => not operand.letters.has(chosen))
  claim product_of(operands, assignment)
    == product_of(others, assignment).times(product_of(pair, assignment))

  if operands.last() is some(last) {
    earlier = operands[..operands.size - 1]
    product_splits(earlier, chosen, assignment)
    earlier_pair = earlier.filter(operand => operand.letters.has(chosen))
    earlier_others = earlier.filter(operand => not operand.letters.has(chosen))
    either_takes_a_factor(earlier_others, earlier_pair, last, assignment)
  }
}

proof fn either_takes_a_factor(
  first: [Operand],
  second: [Operand],
  last: Operand,
  assignment: Assignment,
) {
  spec a = product_of(first, assignment)
  spec b = product_of(second, assignment)
  spec c = last.at(assignment)
  claim a.times(b).times(c) == product_of(first + [last], assignment).times(b)
  claim a.times(b).times(c) == a.times(product_of(second + [last], assignment))

  rational.times_associative(a, b, c)
  rational.times_associative(a, c, b)
}

proof fn Split.others_factor_out(self, inner: [Letter], assignment: Assignment) {
  require @is_sound(), every letter in inner { not is_mentioned(@others, letter) }
  claim sum_over(@operands, inner, assignment, @dimension)
    == product_of(@others, assignment).times(sum_over(@pair, inner, assignment, @dimension))
  decreases inner.size

  if inner.first() is some(letter) {
    rest = inner[1..]
    scale = product_of(@others, assignment)
    prove every k: Size {
      sum_over(@operands, rest, assigned(assignment, letter, k), @dimension)
        == scale.times(sum_over(@pair, rest, assigned(assignment, letter, k), @dimension))
    } by {
      @others_factor_out(rest, assigned(assignment, letter, k))
      same_product(@others, assignment, assigned(assignment, letter, k))
    }

    as_total(@operands, inner, assignment, @dimension)
    as_total(@pair, inner, assignment, @dimension)
    rational.total_scaled(
      @dimension,
      scale,
      k => sum_over(@pair, rest, assigned(assignment, letter, k), @dimension),
      k => sum_over(@operands, rest, assigned(assignment, letter, k), @dimension),
    )
  }
}

proof fn Split.outer_sums_agree(self, outer: [Letter], assignment: Assignment) {
  require @is_sound(), is_within(assignment, @dimension)
  claim sum_over(@others + [@joined], outer, assignment, @dimension)
    == sum_over(@operands, outer + @inner, assignment, @dimension)
  decreases outer.size

  if outer.first() is some(letter) {
    (fewer, rest, all) = (@others + [@joined], outer[1..], outer[1..] + @inner)
    as_total(fewer, outer, assignment, @dimension)
    prove every k in 0..@dimension {
      sum_over(fewer, rest, assigned(assignment, letter, k), @dimension)
        == sum_over(@operands, all, assigned(assignment, letter, k), @dimension)
    } by {
      @outer_sums_agree(rest, assigned(assignment, letter, k))
    }

    rational.total_same(
      @dimension,
      k => sum_over(fewer, rest, assigned(assignment, letter, k), @dimension),
      k => sum_over(@operands, all, assigned(assignment, letter, k), @dimension),
    )
  } else {
    @others_factor_out(@inner, assignment)
  }
}

// Two sums over the same outermost letter are equal if what's inside them always is.
proof fn same_inside(
  operands: [Operand],
  first: [Letter],
  second: [Letter],
  assignment: Assignment,
  dimension: Size,
) {
  require first.size > 0, second.size > 0, first[0] == second[0]
  require every next: Assignment {
    sum_over(operands, first[1..], next, dimension)
      == sum_over(operands, second[1..], next, dimension)
  }

  claim sum_over(operands, first, assignment, dimension)
    == sum_over(operands, second, assignment, dimension)
}

proof fn order_is_free(
  operands: [Operand],
  first: [Letter],
  second: [Letter],
  assignment: Assignment,
  dimension: Size,
) {
  require first.all_distinct(letter => letter), second.all_distinct(letter => letter)
  require every letter: Letter { first.has(letter) == second.has(letter) }
  claim sum_over(operands, first, assignment, dimension)
    == sum_over(operands, second, assignment, dimension)
  decreases first.size

  if first.first() is some(letter) and second.find(letter) is some(at) {
    rest = second.without(at)
    prove every next: Assignment {
      sum_over(operands, first[1..], next, dimension) == sum_over(operands, rest, next, dimension)
    } by {
      order_is_free(operands, first[1..], rest, next, dimension)
    }

    same_inside(operands, first, [letter] + rest, assignment, dimension)
    moves_to_front(operands, second, at, assignment, dimension)
  }
}

proof fn moves_to_front(
  operands: [Operand],
  summed: [Letter],
  at: Int,
  assignment: Assignment,
  dimension: Size,
) {
  require 0 <= at < summed.size, summed.all_distinct(letter => letter)
  claim sum_over(operands, summed, assignment, dimension)
    == sum_over(operands, [summed[at]] + summed.without(at), assignment, dimension)
  decreases at

  if at > 0 {
    (first, moved, rest) = (summed[0], summed[at], summed[1..].without(at - 1))
    prove every next: Assignment {
      sum_over(operands, summed[1..], next, dimension)
        == sum_over(operands, [moved] + rest, next, dimension)
    } by {
      moves_to_front(operands, summed[1..], at - 1, next, dimension)
    }

    prove ([first] + ([moved] + rest))[1..] == [moved] + rest
    same_inside(operands, summed, [first] + ([moved] + rest), assignment, dimension)
    Swapped { operands, first, second: moved, rest, assignment, dimension }.agree()
    prove summed.without(at) == [first] + rest
  }
}

// A sum whose two outermost letters are taken in either order.
spec data Swapped {
  operands: List<Operand>,
  first: Letter,
  second: Letter,
  rest: List<Letter>,
  assignment: Assignment,
  dimension: Size,
}

spec fn Swapped.cell(self, i: Size, j: Size) -> Rational {
  sum_over(@operands, @rest, assigned(assigned(@assignment, @first, i), @second, j), @dimension)
}

proof fn Swapped.agree(self) {
  require @first != @second
  claim sum_over(@operands, [@first] + ([@second] + @rest), @assignment, @dimension)
    == sum_over(@operands, [@second] + ([@first] + @rest), @assignment, @dimension)

  (by_second, by_first) = ([@second] + @rest, [@first] + @rest)
  prove every i: Size {
    sum_over(@operands, by_second, assigned(@assignment, @first, i), @dimension)
      == total(@dimension, j => @cell(i, j))
  } by {
    @row(i)
  }

  prove every j: Size {
    sum_over(@operands, by_first, assigned(@assignment, @second, j), @dimension)
      == total(@dimension, i => @cell(i, j))
  } by {
    @column(j)
  }

  as_total(@operands, [@first] + by_second, @assignment, @dimension)
  as_total(@operands, [@second] + by_first, @assignment, @dimension)
  rational.totals_swap(
    @dimension,
    @dimension,
    (i, j) => @cell(i, j),
    i => sum_over(@operands, by_second, assigned(@assignment, @first, i), @dimension),
    j => sum_over(@operands, by_first, assigned(@assignment, @second, j), @dimension),
  )
}

proof fn Swapped.row(self, i: Size) {
  spec start = assigned(@assignment, @first, i)
  claim sum_over(@operands, [@second] + @rest, start, @dimension)
    == total(@dimension, j => @cell(i, j))

  as_total(@operands, [@second] + @rest, start, @dimension)
  rational.total_same(
    @dimension,
    j => sum_over(@operands, @rest, assigned(start, @second, j), @dimension),
    j => @cell(i, j),
  )
}

proof fn Swapped.column(self, j: Size) {
  spec start = assigned(@assignment, @second, j)

  require @first != @second

  claim sum_over(@operands, [@first] + @rest, start, @dimension)
    == total(@dimension, i => @cell(i, j))

  as_total(@operands, [@first] + @rest, start, @dimension)

  rational.total_same(
    @dimension,
    i => sum_over(@operands, @rest, assigned(start, @first, i), @dimension),
    i => @cell(i, j),
  )
}
