import ./conventions { Conventions }
import ./formula { Sum }
import ./parser
import ./site
import ./small_tables { Axis, Sixths, Small, over, table_of }
import ./spacetime { derive }

fn matrix_of(sixths: [Int; 9]) -> Sparse {
  var matrix = Sparse.zeros()
  for at, value in sixths { matrix.set([at / 3, at % 3], over(value, 6)) }
  matrix
}

fn entries(table: Sparse) -> Text {
  table.nonzero.map((index, value) => "{index} = {value}").join("\n")
}

// Works the sum `written` as the commands do, in a file that has this metric and this table for T.
fn worked(metric: Sparse, table: Sparse, stored: Str, written: Str) -> Sparse {
  sum = Sum.parse(written)
  spacetime = derive(parser.parse("""
    curvature-components 1
    spacetime Test
    coordinates 0 1 2
    point p 0 0 0
    tensor g ab
    at p
    {entries(metric)}
    tensor T {"abc".first_bytes(sum.free.size)}
    at p
    {entries(table)}
    end
    """))

  conventions = Conventions(none, [stored])
  site.survey(spacetime, conventions, sum.factors()).sites[0].evaluate(sum)
}

test "a metric with zeros on its diagonal has an inverse" {
  metric = matrix_of([0, -3, 0, -3, 0, 0, 0, 0, 18])
  expect Metric(metric, 3).inverse == matrix_of([0, -12, 0, -12, 0, 0, 0, 0, 2])

  table = matrix_of([6, 12, 0, 0, 0, 0, 0, 0, 6])
  expect worked(metric, table, "T[^a,b]", "T[a,b]") == matrix_of([0, 0, 0, -3, -6, 0, 0, 0, 18])
  expect worked(metric, table, "T[a,b]", "T[a,^b]") == matrix_of([-24, -12, 0, 0, 0, 0, 0, 0, 2])
}

test "an unsymmetric metric is refused" {
  expect Metric(matrix_of([6, 1, 0, each(0, -1, 2), 6, 0, 0, 0, 6]), 3) fails :unsymmetric
}

test "a metric has an inverse just when its determinant isn't zero" {
  for number in 0..3.pow(6) {
    [a, b, c, d, e, f] = List.filled_by(6, digit => number / 3.pow(digit) % 3 - 1) else never
    matrix = matrix_of([a, b, c, b, d, e, c, e, f])
    if a * (d * f - e * e) - b * (b * f - c * e) + c * (b * e - c * d) == 0 {
      expect Metric(matrix, 3) fails :singular
    } else {
      expect worked(matrix, matrix, "T[a,b]", "T[^a,b]") == matrix_of([6, 0, 0, 0, 6, 0, 0, 0, 6])
    }
  }
}

test "raising and lowering undo each other" (upper: [Sixths; 6], values: Small<3>, slot: Axis) {
  [a, b, c, d, e, f] = upper
  metric = matrix_of([a, b, c, b, d, e, c, e, f])
  _ = Metric(metric, 3) catch :singular { return }

  table = table_of(values)
  (lowered, raised) = ("T[a,b,c]", ["T[^a,b,c]", "T[a,^b,c]", "T[a,b,^c]"][slot])
  expect worked(metric, worked(metric, table, lowered, raised), raised, lowered) == table
  expect worked(metric, worked(metric, table, raised, lowered), lowered, raised) == table
}
