import ./expansion { expand }
import ./swap { Component }

fn swaps(words: Str) -> List<Swap> {
  words.words().map(word => {
    Swap.between("abcd", word.trim_prefix("-"), word.starts_with("-"))
      else panic("this is a reordering")
  })
}

fn riemann(listed: [(Index, Str)]) -> Table {
  entries = listed.map(((index, text)) => {
    Component { index, value: Fraction.parse(text) else panic("this is a fraction") }
  })

  expand(swaps("-bacd -abdc cdab"), entries)
}

test "in four dimensions, the first Bianchi identity ties just three entries together" {
  (a, b, c) = (each(-2..=2), each(-2..=2), each(-2..=2))
  full = riemann([
    ([0, 1, 0, 1], "5/7"),
    ([0, 1, 0, 2], "-3"),
    ([0, 1, 2, 3], "{a}/2"),
    ([0, 2, 3, 1], "{b}/3"),
    ([0, 3, 1, 2], "{c}/6"),
  ])
  expected = if 3 * a + 2 * b + c == 0 { 0 } else { 1 }
  expect broken_at(swaps("abcd acdb adbc"), full).size == expected
}

test "a sum is found even where the component at its own index is zero" {
  value = Fraction.parse("1/2") else panic("this is a fraction")
  full = expand([], [Component { index: [0, 1, 2, 3], value }])
  expect broken_at(swaps("-bcda"), full) == [[3, 0, 1, 2]]
  expect total(swaps("-bcda"), full, [3, 0, 1, 2]) == value.negated()
}

test "separate mistakes are each reported" {
  full = riemann([([0, 1, 2, 3], "1"), ([0, 1, 2, 4], "1")])
  expect broken_at(swaps("abcd acdb adbc"), full) == [[0, 1, 2, 3], [0, 1, 2, 4]]
}
