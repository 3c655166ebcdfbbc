// Why the operands that hold one letter can be summed first.
part of product

spec data Split {
  operands: List<Operand>,
  holders: List<Operand>,
  others: List<Operand>,
  inner: List<Letter>,
  joined: Operand,
  dimension: Size,
}

spec fn Split.is_sound(self) -> Bool {
  (every letter in @inner { not is_mentioned(@others, letter) })
    and (every assignment: Assignment {
      product_of(@operands, assignment)
        == product_of(@others, assignment).times(product_of(@holders, assignment))
    })
    and every assignment: Assignment {
      if is_within(assignment, @dimension) {
        @joined.at(assignment) == sum_over(@holders, @inner, assignment, @dimension)
      }
    }
}

proof fn Split.keeps_sum(self, summed: [Letter], outer: [Letter]) {
  require @is_sound(), summed.all_distinct(letter => letter), are_separate(@inner, outer)
  require every letter: Letter {
    summed.has(letter) == (outer.has(letter) or @inner.has(letter))
  }

  claim every assignment: Assignment {
    if is_within(assignment, @dimension) {
      sum_over(@others + [@joined], outer, assignment, @dimension)
        == sum_over(@operands, summed, assignment, @dimension)
    }
  } by {
    order_is_free(@operands, summed, outer + @inner, assignment, @dimension)
    @outer_sums_agree(outer, assignment)
  }
}

proof fn holders_split_off(operands: [Operand], chosen: Letter) {
  spec holders = operands.filter(operand => operand.letters.has(chosen))
  spec others = operands.filter(operand => not operand.letters.has(chosen))
  claim every assignment: Assignment {
    product_of(operands, assignment)
      == product_of(others, assignment).times(product_of(holders, assignment))
  } by {
    product_splits(operands, chosen, assignment)
  }
}

proof fn product_splits(operands: [Operand], chosen: Letter, assignment: Assignment) {
  spec holders = operands.filter(operand => operand.letters.has(chosen))
  spec others = operands.filter(operand => not operand.letters.has(chosen))
  claim product_of(operands, assignment)
    == product_of(others, assignment).times(product_of(holders, assignment))

  if operands.last() is some(last) {
    earlier = operands[..operands.size - 1]
    product_splits(earlier, chosen, assignment)
    earlier_holders = earlier.filter(operand => operand.letters.has(chosen))
    earlier_others = earlier.filter(operand => not operand.letters.has(chosen))
    either_takes_a_factor(earlier_others, earlier_holders, last, assignment)
  }
}

proof fn either_takes_a_factor(
  first: [Operand],
  second: [Operand],
  last: Operand,
  assignment: Assignment,
) {
  spec a = product_of(first, assignment)
  spec b = product_of(second, assignment)
  spec c = last.at(assignment)
  claim a.times(b).times(c) == product_of(first + [last], assignment).times(b)
  claim a.times(b).times(c) == a.times(product_of(second + [last], assignment))

  rational.times_associative(a, b, c)
  rational.times_associative(a, c, b)
}

proof fn Split.others_factor_out(self, inner: [Letter], assignment: Assignment) {
  require @is_sound(), every letter in inner { not is_mentioned(@others, letter) }
  claim sum_over(@operands, inner, assignment, @dimension)
    == product_of(@others, assignment).times(sum_over(@holders, inner, assignment, @dimension))
  decreases inner.size

  if inner.first() is some(letter) {
    rest = inner[1..]
    scale = product_of(@others, assignment)
    prove every k: Size {
      sum_over(@operands, rest, assigned(assignment, letter, k), @dimension)
        == scale.times(sum_over(@holders, rest, assigned(assignment, letter, k), @dimension))
    } by {
      @others_factor_out(rest, assigned(assignment, letter, k))
      same_product(@others, assignment, assigned(assignment, letter, k))
    }

    as_total(@operands, inner, assignment, @dimension)
    rational.total_scaled(
      @dimension,
      scale,
      k => sum_over(@holders, rest, assigned(assignment, letter, k), @dimension),
      k => sum_over(@operands, rest, assigned(assignment, letter, k), @dimension),
    )
  }
}

proof fn Split.outer_sums_agree(self, outer: [Letter], assignment: Assignment) {
  require @is_sound(), is_within(assignment, @dimension)
  claim sum_over(@others + [@joined], outer, assignment, @dimension)
    == sum_over(@operands, outer + @inner, assignment, @dimension)
  decreases outer.size

  if outer.first() is some(letter) {
    (fewer, rest, all) = (@others + [@joined], outer[1..], outer[1..] + @inner)
    as_total(fewer, outer, assignment, @dimension)
    prove every k in 0..@dimension {
      sum_over(fewer, rest, assigned(assignment, letter, k), @dimension)
        == sum_over(@operands, all, assigned(assignment, letter, k), @dimension)
    } by {
      @outer_sums_agree(rest, assigned(assignment, letter, k))
    }

    rational.total_same(
      @dimension,
      k => sum_over(fewer, rest, assigned(assignment, letter, k), @dimension),
      k => sum_over(@operands, all, assigned(assignment, letter, k), @dimension),
    )
  } else {
    @others_factor_out(@inner, assignment)
  }
}
