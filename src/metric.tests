import ./formula { Letter }
import ./product { Operand }
import ./small_tables { Axis, Sixths, Small, over, table_of }

fn matrix_of(sixths: [Int; 9]) -> Sparse {
  var matrix = Sparse.zeros()
  for at, value in sixths { matrix.set([at / 3, at % 3], over(value, 6)) }
  matrix
}

// Moves the index in one slot as a sum does, by contracting the table with the matrix.
fn Metric.moved(self, table: Sparse, slot: Size, height: Height, rank: Size = 2) -> Sparse {
  free = List.filled_by(rank, at => Letter(at))
  spare = Letter(rank)
  operands: List<Operand> = [
    Operand {
      letters: free.map(letter => if letter == slot { spare } else { letter }),
      table: Frozen.of(table),
    },
    Operand { letters: [free[slot], spare], table: Frozen.of(@weights(height)) },
  ]
  product.contract(operands, [spare], free, @dimension)
}

test "a metric with zeros on its diagonal has an inverse" {
  metric = Metric(matrix_of([0, -3, 0, -3, 0, 0, 0, 0, 18]), 3)
  expect metric.inverse == matrix_of([0, -12, 0, -12, 0, 0, 0, 0, 2])

  table = matrix_of([6, 12, 0, 0, 0, 0, 0, 0, 6])
  expect metric.moved(table, 0, :lower) == matrix_of([0, 0, 0, -3, -6, 0, 0, 0, 18])
  expect metric.moved(table, 1, :upper) == matrix_of([-24, -12, 0, 0, 0, 0, 0, 0, 2])
}

test "an unsymmetric metric is refused" {
  expect Metric(matrix_of([6, 1, 0, each(0, -1, 2), 6, 0, 0, 0, 6]), 3) fails :unsymmetric
}

test "a metric has an inverse just when its determinant isn't zero" {
  for number in 0..3.pow(6) {
    [a, b, c, d, e, f] = List.filled_by(6, digit => number / 3.pow(digit) % 3 - 1) else never
    matrix = matrix_of([a, b, c, b, d, e, c, e, f])
    if a * (d * f - e * e) - b * (b * f - c * e) + c * (b * e - c * d) == 0 {
      expect Metric(matrix, 3) fails :singular
    } else {
      expect Metric(matrix, 3).moved(matrix, 0, :upper) == matrix_of([6, 0, 0, 0, 6, 0, 0, 0, 6])
    }
  }
}

test "raising and lowering undo each other" (upper: [Sixths; 6], values: Small<3>, slot: Axis) {
  [a, b, c, d, e, f] = upper
  metric = Metric(matrix_of([a, b, c, b, d, e, c, e, f]), 3) catch :singular { return }
  table = table_of(values)
  expect metric.moved(metric.moved(table, slot, :upper, 3), slot, :lower, 3) == table
  expect metric.moved(metric.moved(table, slot, :lower, 3), slot, :upper, 3) == table
}
