// Why separate sums can be written as one.
part of network

proof fn alone(operand: Operand) {
  claim every assignment: Assignment { product_of([operand], assignment) == operand.at(assignment) }
}

proof fn products_multiply(first: [Operand], second: [Operand], assignment: Assignment) {
  claim product_of(first + second, assignment)
    == product_of(first, assignment).times(product_of(second, assignment))

  if second.last() is some(last) {
    earlier = second[..second.size - 1]
    products_multiply(first, earlier, assignment)
    rational.times_associative(
      product_of(first, assignment),
      product_of(earlier, assignment),
      last.at(assignment),
    )
  }
}

proof fn sums_multiply(
  first: [Operand],
  outer: [Letter],
  second: [Operand],
  inner: [Letter],
  assignment: Assignment,
  dimension: Size,
) {
  require every letter in outer { not is_mentioned(second, letter) }
  require every letter in inner { not is_mentioned(first, letter) }
  claim sum_over(first + second, outer + inner, assignment, dimension)
    == sum_over(first, outer, assignment, dimension)
      .times(sum_over(second, inner, assignment, dimension))
  decreases outer.size + inner.size

  both = first + second
  if outer.first() is some(letter) {
    (rest, later) = ((outer + inner)[1..], outer[1..])
    scale = sum_over(second, inner, assignment, dimension)
    prove every k: Size {
      sum_over(both, rest, assigned(assignment, letter, k), dimension)
        == scale.times(sum_over(first, later, assigned(assignment, letter, k), dimension))
    } by {
      next = assigned(assignment, letter, k)
      sums_multiply(first, later, second, inner, next, dimension)
      same_sum(second, inner, assignment, next, dimension)
    }

    as_total(both, outer + inner, assignment, dimension)
    as_total(first, outer, assignment, dimension)
    rational.total_scaled(
      dimension,
      scale,
      k => sum_over(first, later, assigned(assignment, letter, k), dimension),
      k => sum_over(both, rest, assigned(assignment, letter, k), dimension),
    )
    rational.commutative(scale, sum_over(first, outer, assignment, dimension))
  } else if inner.first() is some(letter) {
    later = inner[1..]
    prove outer + inner == inner and outer + later == later
    scale = product_of(first, assignment)
    prove every k: Size {
      sum_over(both, later, assigned(assignment, letter, k), dimension)
        == scale.times(sum_over(second, later, assigned(assignment, letter, k), dimension))
    } by {
      next = assigned(assignment, letter, k)
      sums_multiply(first, outer, second, later, next, dimension)
      same_product(first, assignment, next)
    }

    as_total(second, inner, assignment, dimension)
    rational.total_scaled(
      dimension,
      scale,
      k => sum_over(second, later, assigned(assignment, letter, k), dimension),
      k => sum_over(both, later, assigned(assignment, letter, k), dimension),
    )
  } else {
    products_multiply(first, second, assignment)
  }
}
