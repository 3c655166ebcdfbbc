import tasks
import ./small_tables { Axis, Small, over, table_of }

fn letters_in(word: Str) -> List<Letter> { word.bytes.map(letter => Letter(letter - 'a')) }

// The model loops over all six letters at once, with every component in sixths.
test "a product matches one loop over every letter" (x: Small<2>, y: Small<2>, z: Small<2>) {
  (words, summed, free) = each(
    ("ab bc ca", "abc", ""),
    ("ab cd bc", "bc", "da"),
    ("ab cc ba", "abc", ""),
    ("aa bc db", "ab", "cd"),
    ("fa bd ec", "", "abcdef"),
  )

  values = [x, y, z]
  operands = List.filled_by(3, at => Operand {
    letters: letters_in(words.words().list()[at]),
    table: Frozen.of(table_of(values[at])),
  })

  var totals = Map<Index, Int>()
  for number in 0..3.pow(summed.size + free.size) {
    axes = List.filled_by(6, letter => Axis(number / 3.pow(letter) % 3))
    var product = 1
    for at, operand in operands {
      product *= values[at].get([axes[operand.letters[0]], axes[operand.letters[1]]]) else 0
    }

    totals.get_or_insert(letters_in(free).map(letter => Size(axes[letter])), 0) += product
  }

  var expected = Sparse.zeros()
  for index, total in totals { expected.set(index, over(total, 6 * 6 * 6)) }
  expect contract(operands, letters_in(summed), letters_in(free), 3) == expected
}

test "a product of nothing is 1" { expect contract([], [], [], 3).value([]) == Fraction.one() }

test "the zeros in a table of rank 52 aren't visited" {
  letters = List.filled_by(52, letter => Letter(letter))
  var table = Sparse.zeros()
  table.set(letters.map(letter => Size(letter % 4)), over(2, 3))

  operand = Operand { letters, table: Frozen.of(table) }
  expect contract([operand], [], letters, 4) == table
  expect contract([operand, operand], letters, [], 4).value([]) == over(4, 9)
}

// Each table has 10,000 components, and each of those meets just one of the other's.
test "the work follows the components that meet, and not every pair of free indexes" {
  var table = Sparse.zeros()
  for number in 0..10_000 {
    (high, low) = (Size(number / 100), Size(number % 100))
    table.set([high, low, high, low], Fraction.one())
  }

  words = each("abxy xycd", "xycd abxy", "xyab cdxy", "ayxb xdcy", "bayx dcyx")
  operands =
    words.words().map(word => Operand { letters: letters_in(word), table: Frozen.of(table) })
  limits = tasks.Limits { cpu: :total(5s) }
  expect tasks.isolated(
    limits: limits,
    () => contract(operands, letters_in("xy"), letters_in("abcd"), 100),
  ) == table
}

test "the other tables aren't multiplied out if the last is all zeros" {
  var table = Sparse.zeros()
  for axis in 0..100 { table.set([axis], Fraction.one()) }

  free = letters_in("abcdef")
  operands = free.map(letter => Operand { letters: [letter], table: Frozen.of(table) })
    + [Operand { letters: [], table: Frozen.of(Sparse.zeros()) }]
  limits = tasks.Limits { cpu: :total(1s) }
  expect tasks.isolated(limits: limits, () => contract(operands, [], free, 100)) == Sparse.zeros()
}
