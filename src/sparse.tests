import ./small_tables { Axis, Small, table_of }

test "two tables differ just where their values do" (first: Small<2>, second: Small<2>) {
  var expected = List<Index>()
  for number in 0..9 {
    key = [Axis(number / 3), Axis(number % 3)]
    if (first.get(key) else 0) != (second.get(key) else 0) { expected.push([key[0], key[1]]) }
  }

  expect table_of(first).differences(table_of(second)).sorted() == expected
}
