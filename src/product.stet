// Multiplies tables whose slots have letters, and sums over the repeated ones.
part proofs/product

import ./formula { Letter, letter_count }
import ./fraction { Fraction }
import ./rational { Rational, sum_of, total }
import ./sparse { Sparse }
import ./swap { Index }

pub data Operand { letters: List<Letter>, table: Frozen<Sparse> }

// The coordinate that each letter stands for.
pub type Assignment = [Size; letter_count]

pub spec fn is_within(assignment: Assignment, dimension: Size) -> Bool {
  every letter: Letter { assignment[letter] < dimension }
}

pub spec fn is_index(index: [Size], rank: Int, dimension: Size) -> Bool {
  index.size == rank and every coordinate in index { coordinate < dimension }
}

pub spec fn has_shape(table: Sparse, rank: Int, dimension: Size) -> Bool {
  every index: Index {
    is_index(index, rank, dimension) or table.exact(index) == Rational.zero()
  }
}

pub spec fn index_at(letters: [Letter], assignment: Assignment) -> [Size] {
  letters.map(letter => assignment[letter])
}

pub spec fn Operand.at(self, assignment: Assignment) -> Rational {
  @table.exact(index_at(@letters, assignment))
}

pub spec fn product_of(operands: [Operand], assignment: Assignment) -> Rational {
  last = operands.last() else return Rational.one()
  product_of(operands[..operands.size - 1], assignment).times(last.at(assignment))
}

// The operands' product, added up over every coordinate for each summed letter.
pub spec fn sum_over(
  operands: [Operand],
  summed: [Letter],
  assignment: Assignment,
  dimension: Size,
) -> Rational {
  decreases summed.size

  letter = summed.first() else return product_of(operands, assignment)
  sum_of(
    range_list(0, dimension)
      .map(k => sum_over(operands, summed[1..], assigned(assignment, letter, k), dimension))
  )
}

pub spec fn are_separate(summed: [Letter], free: [Letter]) -> Bool {
  summed.all_distinct(letter => letter)
    and free.all_distinct(letter => letter)
    and every letter in summed { not free.has(letter) }
}

pub spec fn are_letters_of(operands: [Operand], summed: [Letter], free: [Letter]) -> Bool {
  are_separate(summed, free) and every letter: Letter {
    if is_mentioned(operands, letter) { summed.has(letter) or free.has(letter) }
  }
}

pub spec fn is_mentioned(operands: [Operand], letter: Letter) -> Bool {
  any operand in operands { operand.letters.has(letter) }
}

// Returns the product, with a slot for each free letter. A loop over all the letters at once would
// be too slow, so it sums a pair of operands at a time, and picks the pair with the smallest
// result.
pub fn contract(
  take operands: List<Operand>,
  take summed: List<Letter>,
  free: [Letter],
  dimension: Size,
) -> Sparse {
  proved require dimension > 0 and are_letters_of(operands, summed, free)
  claim has_shape(result, free.size, dimension)
  claim every assignment: Assignment {
    if is_within(assignment, dimension) {
      result.exact(index_at(free, assignment))
        == sum_over(old operands, old summed, assignment, dimension)
    }
  }

  while summed.min_by(letter => rank_after(letter, operands)) is some(chosen) {
    invariant are_letters_of(operands, summed, free)
    invariant every assignment: Assignment {
      if is_within(assignment, dimension) {
        sum_over(operands, summed, assignment, dimension)
          == sum_over(old operands, old summed, assignment, dimension)
      }
    }

    pair = operands.filter(operand => operand.letters.has(chosen))
    others = operands.filter(operand => not operand.letters.has(chosen))
    inner = summed.filter(letter => not mentions(others, letter))
    outer = summed.filter(letter => mentions(others, letter))
    kept = letters_left(pair, inner)
    table = Product { operands: pair, summed: inner, free: kept, dimension }.table()
    joined = Operand { letters: kept, table: Frozen.of(table) }

    proof pair_splits_off(operands, chosen)
    proof Split { operands, pair, others, inner, joined, dimension }.keeps_sum(summed, outer)
    summed = outer
    operands = others + [joined]
  }

  Product { operands, summed, free, dimension }.table()
}

// How many slots are left once the operands that have this letter are contracted.
fn rank_after(chosen: Letter, operands: [Operand]) -> Int {
  pair = operands.filter(operand => operand.letters.has(chosen))
  letters = pair.flat_map(operand => operand.letters)
  letters.count(letter => letters.count(other => other == letter) == 1)
}

fn mentions(operands: [Operand], letter: Letter) -> Bool {
  claim result == is_mentioned(operands, letter)

  operands.any(operand => operand.letters.has(letter))
}

fn letters_left(operands: [Operand], summed: [Letter]) -> List<Letter> {
  claim result.all_distinct(letter => letter)
  claim every letter: Letter {
    result.has(letter) == (is_mentioned(operands, letter) and not summed.has(letter))
  }

  var left = List<Letter>()
  for letter in 0..letter_count {
    invariant every done: Letter {
      left.has(done) == (done < letter and is_mentioned(operands, done) and not summed.has(done))
    }

    if mentions(operands, letter) and not summed.has(letter) { left.push(letter) }
  }

  left
}

// Nested loops over the free letters and then the summed ones. A loop is skipped if some operand is
// zero all through it, as it is for nearly all of a table of high rank.
type Product { operands: [Operand], summed: [Letter], free: [Letter], dimension: Size }
  claim @dimension > 0 and are_letters_of(@operands, @summed, @free)

// For each operand, the nonzero components' indexes that fit the letters chosen so far.
type Matches = List<List<[Size]>>

fn Product.table(self) -> Sparse {
  claim has_shape(result, @free.size, @dimension)
  claim every assignment: Assignment {
    if is_within(assignment, @dimension) {
      result.exact(index_at(@free, assignment)) == @at(assignment)
    }
  }

  var table = Sparse.zeros()
  indexes = @operands.map(operand => operand.table.nonzero.keys())
  @fill(edit table, @free, [0; letter_count], indexes.map(all => all.map(index => index[..])))
  table
}

// Works out a component for each choice of the `open` letters.
fn Product.fill(
  self,
  edit table: Sparse,
  open: [Letter],
  assignment: Assignment,
  matches: Matches,
) {
  proved require are_separate(@summed, open) and @is_covered(matches, assignment, open + @summed)
  proved require is_within(assignment, @dimension) and has_shape(table, @free.size, @dimension)
  claim @only_improves(table, old table) and has_shape(table, @free.size, @dimension)
  claim every other: Assignment {
    if @leads_to(assignment, open, other) { @is_done(table, other) }
  }

  if matches.any(indexes => indexes.is_empty()) {
    proof @nothing_to_fill(matches, assignment, open)
    return
  }

  letter = open.first() else {
    table.set(index_of(@free, assignment), @add_up(@summed, assignment, matches))
    proof @index_decides(assignment)
    return
  }

  for coordinate in 0..@dimension {
    invariant every other: Assignment {
      if @leads_to(assignment, open, other) and other[letter] < coordinate {
        @is_done(table, other)
      }
    }

    remaining = @narrowed(matches, letter, coordinate)
    proof @stays_covered(
      matches,
      remaining,
      assignment,
      open + @summed,
      open[1..] + @summed,
      coordinate,
    )
    @fill(edit table, open[1..], assigned(assignment, letter, coordinate), remaining)
  }
}

// Adds up the operands' product for each choice of the `open` letters.
fn Product.add_up(self, open: [Letter], assignment: Assignment, matches: Matches) -> Fraction {
  proved require open.all_distinct(each => each) and @is_covered(matches, assignment, open)
  claim result.exact() == sum_over(@operands, open, assignment, @dimension)

  if matches.any(indexes => indexes.is_empty()) {
    proof @nothing_to_add(matches, assignment, open, assignment, open)
    return Fraction.zero()
  }

  letter = open.first() else return multiply(@operands, assignment)

  proof as_total(@operands, open, assignment, @dimension)
  var sum = Fraction.zero()
  for coordinate in 0..@dimension {
    invariant sum.exact()
      == sum_below(coordinate, @operands, letter, open[1..], assignment, @dimension)

    remaining = @narrowed(matches, letter, coordinate)
    proof @stays_covered(matches, remaining, assignment, open, open[1..], coordinate)
    sum = sum.plus(@add_up(open[1..], assigned(assignment, letter, coordinate), remaining))
  }

  sum
}

fn Product.narrowed(self, matches: Matches, letter: Letter, coordinate: Size) -> Matches {
  proved require matches.size == @operands.size
  claim @is_narrowed(matches, result, letter, coordinate)

  List.filled_by(matches.size, at => {
    slot = @operands[at].letters.find(letter) else return matches[at]
    matches[at].filter(index => index[slot] == coordinate)
  })
}

fn multiply(operands: [Operand], assignment: Assignment) -> Fraction {
  claim result.exact() == product_of(operands, assignment)

  var product = Fraction.one()
  for at, operand in operands {
    invariant product.exact() == product_of(operands[..at], assignment)

    product = product.times(operand.table.value(index_of(operand.letters, assignment)))
  }

  product
}

fn index_of(letters: [Letter], assignment: Assignment) -> Index {
  claim result == index_at(letters, assignment)

  letters.map(letter => assignment[letter])
}

pub fn assigned(take assignment: Assignment, letter: Letter, coordinate: Size) -> Assignment {
  claim every each: Letter {
    result[each] == if each == letter { coordinate } else { (old assignment)[each] }
  }

  assignment[letter] = coordinate
  assignment
}
