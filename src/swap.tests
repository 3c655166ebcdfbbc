import ./fraction { parsed }

test "each letter of the word stands for the coordinate in that letter's slot" {
  cycle = Swap.between("abcd", "acdb", negates: false) else panic("this is a reordering")
  expect cycle.reordered([5, 6, 7, 8], :forward) == [5, 7, 8, 6]
  expect cycle.reordered([5, 7, 8, 6], :backward) == [5, 6, 7, 8]
}

test "a swap may change the sign" (negates: Bool, direction: Direction) {
  exchange = Swap.between("ab", "ba", negates) else panic("this is a reordering")
  value = parsed("1/2")
  moved = exchange.apply(Component { index: [0, 1], value }, direction)
  expect moved.index == [1, 0]
  expect "{moved.value}" == if negates { "-1/2" } else { "1/2" }
}

test "a word has to use each letter once" {
  expect Swap.between("abc", each("", "ab", "abca", "aab", "abd", "ABC"), negates: false) is none
  expect Swap.between("aab", each("aab", "aba", "abb"), negates: false) is none
}
