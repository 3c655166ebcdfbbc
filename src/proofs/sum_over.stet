// Why a sum depends only on the letters that are free in it. The other arguments build on this.
part of network

// The first `count` terms of the outermost sum, which is over `letter`.
spec fn sum_below(
  count: Size,
  operands: [Operand],
  letter: Letter,
  rest: [Letter],
  assignment: Assignment,
  dimension: Size,
) -> Rational {
  total(count, k => sum_over(operands, rest, assigned(assignment, letter, k), dimension))
}

pub proof fn as_total(
  operands: [Operand],
  summed: [Letter],
  assignment: Assignment,
  dimension: Size,
) {
  require summed.size > 0
  claim sum_over(operands, summed, assignment, dimension)
    == sum_below(dimension, operands, summed[0], summed[1..], assignment, dimension)

  (letter, rest) = (summed[0], summed[1..])
  terms = range_list(0, dimension)
    .map(k => sum_over(operands, summed[1..], assigned(assignment, letter, k), dimension))
  rational.sum_is_total(
    terms,
    dimension,
    k => sum_over(operands, rest, assigned(assignment, letter, k), dimension),
  )
}

pub spec fn agree(
  first: Assignment,
  second: Assignment,
  operands: [Operand],
  except: [Letter],
) -> Bool {
  every letter: Letter {
    if is_mentioned(operands, letter) and not except.has(letter) { first[letter] == second[letter] }
  }
}

pub proof fn same_product(operands: [Operand], first: Assignment, second: Assignment) {
  require agree(first, second, operands, [])
  claim product_of(operands, first) == product_of(operands, second)

  if operands.last() is some(last) {
    same_product(operands[..operands.size - 1], first, second)
    prove index_at(last.letters, first) == index_at(last.letters, second)
  }
}

proof fn same_sum(
  operands: [Operand],
  summed: [Letter],
  first: Assignment,
  second: Assignment,
  dimension: Size,
) {
  require agree(first, second, operands, summed)
  claim sum_over(operands, summed, first, dimension)
    == sum_over(operands, summed, second, dimension)
  decreases summed.size

  if summed.first() is some(letter) {
    rest = summed[1..]
    prove every k: Size {
      sum_over(operands, rest, assigned(first, letter, k), dimension)
        == sum_over(operands, rest, assigned(second, letter, k), dimension)
    } by {
      same_sum(operands, rest, assigned(first, letter, k), assigned(second, letter, k), dimension)
    }
  } else {
    same_product(operands, first, second)
  }
}
