// Multiplies tables whose slots have letters, and sums over the repeated ones.
import ./formula { Letter, letter_count }
import ./fraction { Fraction }
import ./sparse { Sparse }
import ./swap { Index }

pub data Operand { letters: List<Letter>, table: Frozen<Sparse> }

// The coordinate that each letter stands for.
pub type Assignment = [Size; letter_count]

pub fn index_of(letters: [Letter], assignment: Assignment) -> Index {
  letters.map(letter => assignment[letter])
}

// Returns the product, with a slot for each free letter. A loop over all the letters at once would
// be too slow, so it sums a pair of operands at a time, and picks the pair with the smallest
// result.
pub fn contract(
  take operands: List<Operand>,
  take summed: List<Letter>,
  free: [Letter],
  dimension: Size,
) -> Sparse {
  while summed.min_by(letter => rank_after(letter, operands)) is some(chosen) {
    pair = operands.filter(operand => operand.letters.has(chosen))
    others = operands.filter(operand => not operand.letters.has(chosen))
    inner = summed.filter(letter => not mentions(others, letter))
    kept = letters_left(pair, inner)
    table = Product { operands: pair, summed: inner, free: kept, dimension }.table()

    summed = summed.filter(letter => mentions(others, letter))
    operands = others + [Operand { letters: kept, table: Frozen.of(table) }]
  }

  Product { operands, summed, free, dimension }.table()
}

// How many slots are left once the operands that have this letter are contracted.
fn rank_after(chosen: Letter, operands: [Operand]) -> Int {
  pair = operands.filter(operand => operand.letters.has(chosen))
  letters = pair.flat_map(operand => operand.letters)
  letters.count(letter => letters.count(other => other == letter) == 1)
}

fn mentions(operands: [Operand], letter: Letter) -> Bool {
  operands.any(operand => operand.letters.has(letter))
}

fn letters_left(operands: [Operand], summed: [Letter]) -> List<Letter> {
  var left = List<Letter>()
  for letter in 0..letter_count {
    if mentions(operands, letter) and not summed.has(letter) { left.push(letter) }
  }

  left
}

// Nested loops over the free letters and then the summed ones. A loop is skipped if some operand is
// zero all through it, as it is for nearly all of a table of high rank.
type Product { operands: [Operand], summed: [Letter], free: [Letter], dimension: Size }

// For each operand, the nonzero components' indexes that fit the letters chosen so far.
type Matches = List<List<[Size]>>

fn Product.table(self) -> Sparse {
  var table = Sparse.zeros()
  indexes = @operands.map(operand => operand.table.nonzero.keys())
  @fill(edit table, @free, [0; letter_count], indexes.map(all => all.map(index => index[..])))
  table
}

// Works out a component for each choice of the `open` letters.
fn Product.fill(
  self,
  edit table: Sparse,
  open: [Letter],
  assignment: Assignment,
  matches: Matches,
) {
  if matches.any(indexes => indexes.is_empty()) { return }
  letter = open.first() else {
    table.set(index_of(@free, assignment), @add_up(@summed, assignment, matches))
    return
  }

  for coordinate in 0..@dimension {
    next = assigned(assignment, letter, coordinate)
    @fill(edit table, open[1..], next, @narrowed(matches, letter, coordinate))
  }
}

// Adds up the operands' product for each choice of the `open` letters.
fn Product.add_up(self, open: [Letter], assignment: Assignment, matches: Matches) -> Fraction {
  if matches.any(indexes => indexes.is_empty()) { return Fraction.zero() }
  letter = open.first() else return multiply(@operands, assignment)

  var sum = Fraction.zero()
  for coordinate in 0..@dimension {
    next = assigned(assignment, letter, coordinate)
    sum = sum.plus(@add_up(open[1..], next, @narrowed(matches, letter, coordinate)))
  }

  sum
}

fn Product.narrowed(self, matches: Matches, letter: Letter, coordinate: Size) -> Matches {
  List.filled_by(matches.size, at => {
    slot = @operands[at].letters.find(letter) else return matches[at]
    matches[at].filter(index => index[slot] == coordinate)
  })
}

fn multiply(operands: [Operand], assignment: Assignment) -> Fraction {
  var product = Fraction.one()
  for operand in operands {
    product = product.times(operand.table.value(index_of(operand.letters, assignment)))
  }

  product
}

fn assigned(take assignment: Assignment, letter: Letter, coordinate: Size) -> Assignment {
  assignment[letter] = coordinate
  assignment
}
