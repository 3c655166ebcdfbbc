// Why the order of the summed letters doesn't matter.
part of product

// Two sums over the same outermost letter are equal if what's inside them always is.
proof fn same_inside(
  operands: [Operand],
  first: [Letter],
  second: [Letter],
  assignment: Assignment,
  dimension: Size,
) {
  require first.size > 0, second.size > 0, first[0] == second[0]
  require every next: Assignment {
    sum_over(operands, first[1..], next, dimension)
      == sum_over(operands, second[1..], next, dimension)
  }

  claim sum_over(operands, first, assignment, dimension)
    == sum_over(operands, second, assignment, dimension)
}

proof fn order_is_free(
  operands: [Operand],
  first: [Letter],
  second: [Letter],
  assignment: Assignment,
  dimension: Size,
) {
  require first.all_distinct(letter => letter), second.all_distinct(letter => letter)
  require every letter: Letter { first.has(letter) == second.has(letter) }
  claim sum_over(operands, first, assignment, dimension)
    == sum_over(operands, second, assignment, dimension)
  decreases first.size

  if first.first() is some(letter) and second.find(letter) is some(at) {
    rest = second.without(at)
    prove every next: Assignment {
      sum_over(operands, first[1..], next, dimension) == sum_over(operands, rest, next, dimension)
    } by {
      order_is_free(operands, first[1..], rest, next, dimension)
    }

    same_inside(operands, first, [letter] + rest, assignment, dimension)
    moves_to_front(operands, second, at, assignment, dimension)
  }
}

proof fn moves_to_front(
  operands: [Operand],
  summed: [Letter],
  at: Int,
  assignment: Assignment,
  dimension: Size,
) {
  require 0 <= at < summed.size, summed.all_distinct(letter => letter)
  claim sum_over(operands, summed, assignment, dimension)
    == sum_over(operands, [summed[at]] + summed.without(at), assignment, dimension)
  decreases at

  if at > 0 {
    (first, moved, rest) = (summed[0], summed[at], summed[1..].without(at - 1))
    prove every next: Assignment {
      sum_over(operands, summed[1..], next, dimension)
        == sum_over(operands, [moved] + rest, next, dimension)
    } by {
      moves_to_front(operands, summed[1..], at - 1, next, dimension)
    }

    prove ([first] + ([moved] + rest))[1..] == [moved] + rest
    same_inside(operands, summed, [first] + ([moved] + rest), assignment, dimension)
    Swapped { operands, first, second: moved, rest, assignment, dimension }.agree()
    prove summed.without(at) == [first] + rest
  }
}

// A sum whose two outermost letters are taken in either order.
spec data Swapped {
  operands: List<Operand>,
  first: Letter,
  second: Letter,
  rest: List<Letter>,
  assignment: Assignment,
  dimension: Size,
}

spec fn Swapped.cell(self, i: Size, j: Size) -> Rational {
  sum_over(@operands, @rest, assigned(assigned(@assignment, @first, i), @second, j), @dimension)
}

proof fn Swapped.agree(self) {
  require @first != @second
  claim sum_over(@operands, [@first] + ([@second] + @rest), @assignment, @dimension)
    == sum_over(@operands, [@second] + ([@first] + @rest), @assignment, @dimension)

  (by_second, by_first) = ([@second] + @rest, [@first] + @rest)
  prove every i: Size {
    sum_over(@operands, by_second, assigned(@assignment, @first, i), @dimension)
      == total(@dimension, j => @cell(i, j))
  } by {
    @row(i)
  }

  prove every j: Size {
    sum_over(@operands, by_first, assigned(@assignment, @second, j), @dimension)
      == total(@dimension, i => @cell(i, j))
  } by {
    @column(j)
  }

  as_total(@operands, [@first] + by_second, @assignment, @dimension)
  as_total(@operands, [@second] + by_first, @assignment, @dimension)
  rational.totals_swap(
    @dimension,
    @dimension,
    (i, j) => @cell(i, j),
    i => sum_over(@operands, by_second, assigned(@assignment, @first, i), @dimension),
    j => sum_over(@operands, by_first, assigned(@assignment, @second, j), @dimension),
  )
}

proof fn Swapped.row(self, i: Size) {
  spec start = assigned(@assignment, @first, i)
  claim sum_over(@operands, [@second] + @rest, start, @dimension)
    == total(@dimension, j => @cell(i, j))

  as_total(@operands, [@second] + @rest, start, @dimension)
  rational.total_same(
    @dimension,
    j => sum_over(@operands, @rest, assigned(start, @second, j), @dimension),
    j => @cell(i, j),
  )
}

proof fn Swapped.column(self, j: Size) {
  spec start = assigned(@assignment, @second, j)

  require @first != @second

  claim sum_over(@operands, [@first] + @rest, start, @dimension)
    == total(@dimension, i => @cell(i, j))

  as_total(@operands, [@first] + @rest, start, @dimension)

  rational.total_same(
    @dimension,
    i => sum_over(@operands, @rest, assigned(start, @first, i), @dimension),
    i => @cell(i, j),
  )
}
