import ./expansion { expand }
import ./fraction { parsed }
import ./swap { Component }

fn swaps(words: Str) -> List<Swap> {
  words.words().map(word => {
    Swap.between("abcd", word.trim_prefix("-"), word.starts_with("-"))
      else panic("this is a reordering")
  })
}

fn riemann(listed: [(Index, Str)]) -> Table {
  entries = listed.map(((index, text)) => { Component { index, value: parsed(text) } })

  expand(swaps("-bacd -abdc cdab"), entries)
}

test "in four dimensions, the first Bianchi identity ties just three entries together" {
  (a, b, c) = (each(-2..=2), each(-2..=2), each(-2..=2))
  full = riemann([
    ([0, 1, 0, 1], "5/7"),
    ([0, 1, 0, 2], "-3"),
    ([0, 1, 2, 3], "{a}/2"),
    ([0, 2, 3, 1], "{b}/3"),
    ([0, 3, 1, 2], "{c}/6"),
  ])
  expected = if 3 * a + 2 * b + c == 0 { 0 } else { 1 }
  expect broken_at(swaps("abcd acdb adbc"), full).size == expected
}

test "a sum is found even where the component at its own index is zero" {
  value = parsed("1/2")
  full = expand([], [Component { index: [0, 1, 2, 3], value }])
  expect broken_at(swaps("-bcda"), full) == [[3, 0, 1, 2]]
  expect left_side(swaps("-bcda"), full, [3, 0, 1, 2]) == value.negated()
}

type Slot = Size where it < 2
type Numerator = Int where -3 <= it <= 3
type Denominator = Int where 1 <= it <= 4
type Order = abcd | bacd | acdb | adbc | bcda

data Term { order: Order, negates: Bool }

// The model has every component in twelfths, so it adds only Ints.
test "an identity is broken just where a dense model says so" (
  terms: List<Term>,
  values: Map<[Slot; 4], (Numerator, Denominator)>,
) {
  full = expand([], values.map((index, value) => Component {
    index: index.map(slot => Size(slot)),
    value: parsed("{value.0}/{value.1}"),
  }))

  parsed =
    swaps(terms.map(term => "{if term.negates { "-" } else { "" }}{term.order.name}").join(" "))
  reported = broken_at(parsed, full)

  // There's one report for each combination of listed entries that's in a broken sum.
  var broken = Set<List<List<Slot>>>(), shown = List<List<List<Slot>>>()
  for number in 0..16 {
    index: Index = [number / 8, number / 4 % 2, number / 2 % 2, number % 2]
    var twelfths = 0, listed = List<List<Slot>>()
    for term in terms {
      slots = term.order.name.bytes.map(letter => Slot(index[letter - 'a']))
      key: [Slot; 4] = [slots[0], slots[1], slots[2], slots[3]]
      (above, below) = values.get(key) else continue
      twelfths += (if term.negates { -12 } else { 12 }) * above / below
      listed.push(slots)
    }

    expect left_side(parsed, full, index) == Fraction.parse("{twelfths}/12")
    if twelfths != 0 { broken.add(listed.sorted()) }
    if reported.has(index) { shown.push(listed.sorted()) }
  }

  expect shown.sorted() == broken.keys().sorted()
}

test "separate mistakes are each reported" {
  full = riemann([([0, 1, 2, 3], "1"), ([0, 1, 2, 4], "1")])
  expect broken_at(swaps("abcd acdb adbc"), full) == [[0, 1, 2, 3], [0, 1, 2, 4]]
}
