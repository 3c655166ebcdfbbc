// Multiplies tables whose slots have letters, and sums over the repeated ones.
part proofs/letter_order, proofs/lookups, proofs/steps, proofs/terms

import ./fraction { Fraction }
import ./network {
  Assignment, Letter, Operand, agree, as_total, assigned, index_at, is_mentioned, letter_count,
  product_of, same_product, sum_over,
}
import ./rational { Rational, sum_of, total }
import ./sparse { Sparse }
import ./swap { Index }

pub spec fn is_within(assignment: Assignment, dimension: Size) -> Bool {
  every letter: Letter { assignment[letter] < dimension }
}

pub spec fn is_index(index: [Size], rank: Int, dimension: Size) -> Bool {
  index.size == rank and every coordinate in index { coordinate < dimension }
}

pub spec fn has_shape(table: Sparse, rank: Int, dimension: Size) -> Bool {
  every index: Index {
    is_index(index, rank, dimension) or table.exact(index) == Rational.zero()
  }
}

pub spec fn are_separate(summed: [Letter], free: [Letter]) -> Bool {
  summed.all_distinct(letter => letter)
    and free.all_distinct(letter => letter)
    and every letter in summed { not free.has(letter) }
}

pub spec fn are_letters_of(operands: [Operand], summed: [Letter], free: [Letter]) -> Bool {
  are_separate(summed, free) and every letter: Letter {
    is_mentioned(operands, letter) == (summed.has(letter) or free.has(letter))
  }
}

// Returns the product, with a slot for each free letter. A loop over all the letters at once would
// be too slow, so each step takes the letter that `priority` puts first, and joins the operands
// that hold it. There are two of those, or one in a trace. `spares` are the summed letters that
// move an index, and they affect only the order.
pub fn contract(
  take operands: List<Operand>,
  take summed: List<Letter>,
  free: [Letter],
  dimension: Size,
  spares: [Letter] = [],
) -> Sparse {
  proved require dimension > 0 and are_letters_of(operands, summed, free)
  claim has_shape(result, free.size, dimension)
  claim every assignment: Assignment {
    if is_within(assignment, dimension) {
      result.exact(index_at(free, assignment))
        == sum_over(old operands, old summed, assignment, dimension)
    }
  }

  while summed.min_by(letter => priority(letter, operands, spares, dimension)) is some(chosen) {
    invariant are_letters_of(operands, summed, free)
    invariant every assignment: Assignment {
      if is_within(assignment, dimension) {
        sum_over(operands, summed, assignment, dimension)
          == sum_over(old operands, old summed, assignment, dimension)
      }
    }

    holders = operands.filter(operand => operand.letters.has(chosen))
    others = operands.filter(operand => not operand.letters.has(chosen))
    inner = summed.filter(letter => not mentions(others, letter))
    outer = summed.filter(letter => mentions(others, letter))
    kept = letters_left(holders, inner)
    table = Product { operands: holders, summed: inner, free: kept, dimension }.table()
    joined = Operand { letters: kept, table: Frozen.of(table) }

    proof holders_split_off(operands, chosen)
    proof Split { operands, holders, others, inner, joined, dimension }.keeps_sum(summed, outer)
    summed = outer
    operands = others + [joined]
  }

  Product { operands, summed, free, dimension }.table()
}

// The step that takes the fewest terms goes first, so an index is moved on the smaller table. But
// before that, a table that can't fill in much has its indices moved as they were written, which
// often cancels most of it, as in R[a,b,^c,^d].
fn priority(chosen: Letter, operands: [Operand], spares: [Letter], dimension: Size) -> F64 {
  holders = operands.filter(operand => operand.letters.has(chosen))
  if spares.has(chosen) and fills_in_little(holders, dimension) { return 0.0 }
  most_terms(holders, dimension)
}

// Joining a matrix to a table adds no slot to it, and a dense table has little room to grow.
fn fills_in_little(holders: [Operand], dimension: Size) -> Bool {
  has_matrix = holders.any(operand => operand.letters.size == 2)
  has_matrix and holders.all(operand => is_dense(operand, dimension))
}

// In the simplest curved spacetimes, Riemann's tensor has only R[a,b,a,b] and R[a,b,b,a], so two of
// its slots follow from the others. A table counts as dense if it's at least about that full, which
// Levi-Civita's tensor isn't from five dimensions up.
const dependent_slots = 2

fn is_dense(operand: Operand, dimension: Size) -> Bool {
  F64(operand.table.nonzero.size) >= F64(dimension).powi(operand.letters.size - dependent_slots)
}

// Each component of one operand meets at most one of the other's for each choice of the letters
// that it lacks.
fn most_terms(holders: [Operand], dimension: Size) -> F64 {
  letters = holders.flat_map(operand => operand.letters)
  var most = F64.infinity()
  for operand in holders {
    lacking = letters.count(letter => not operand.letters.has(letter))
    most = min(most, F64(operand.table.nonzero.size) * F64(dimension).powi(lacking))
  }

  most
}

fn mentions(operands: [Operand], letter: Letter) -> Bool {
  claim result == is_mentioned(operands, letter)

  operands.any(operand => operand.letters.has(letter))
}

fn letters_left(operands: [Operand], summed: [Letter]) -> List<Letter> {
  claim result.all_distinct(letter => letter)
  claim every letter: Letter {
    result.has(letter) == (is_mentioned(operands, letter) and not summed.has(letter))
  }

  var left = List<Letter>()
  for letter in 0..letter_count {
    invariant every done: Letter {
      left.has(done) == (done < letter and is_mentioned(operands, done) and not summed.has(done))
    }

    if mentions(operands, letter) and not summed.has(letter) { left.push(letter) }
  }

  left
}

// Nested loops, one for each operand, over just those of its nonzero components that fit the
// earlier operands' letters. Nearly all of a table of high rank is zero, and costs nothing.
type Product { operands: [Operand], summed: [Letter], free: [Letter], dimension: Size }
  claim @dimension > 0 and are_letters_of(@operands, @summed, @free)

// The positions of a table's nonzero components, by their coordinates in some of its slots.
type Lookup { slots: List<Size>, groups: Map<Index, List<Size>> }

fn Product.table(self) -> Sparse {
  claim has_shape(result, @free.size, @dimension)
  claim every assignment: Assignment {
    if is_within(assignment, @dimension) {
      result.exact(index_at(@free, assignment))
        == sum_over(@operands, @summed, assignment, @dimension)
    }
  } by {
    @nothing_is_chosen([0; letter_count], @summed, assignment)
    rational.units(sum_over(@operands, @summed, assignment, @dimension))
  }

  var table = Sparse.zeros()
  if @operands.find_where(operand => operand.table.nonzero.is_empty()) is some(at) {
    proof @zeros_give_zeros(at)
    return table
  }

  lookups = List.filled_by(@operands.size, at => @lookup(at))
  @add_terms(edit table, lookups, 0, [0; letter_count], Fraction.one())
  table
}

// Groups an operand's components by the letters that it shares with earlier operands.
fn Product.lookup(self, at: Size) -> Lookup {
  claim @is_lookup(result, at)

  operand = @operands[at]
  slots = shared_slots(operand.letters, @operands[..at])
  var groups = Map<Index, List<Size>>()
  for position in 0..operand.table.nonzero.size {
    invariant are_grouped(groups, slots, operand.table, position)
    invariant every done in 0..position {
      is_index(index_in(operand.table, done), operand.letters.size, @dimension)
    }

    index = operand.table.nonzero.key_at(position)
    if index.size != operand.letters.size or index.any(coordinate => coordinate >= @dimension) {
      panic("a component has one of the file's coordinates in each slot")
    }

    groups.get_or_insert(coordinates_in(index, slots), []).push(position)
  }

  Lookup { slots, groups }
}

fn shared_slots(letters: [Letter], earlier: [Operand]) -> List<Size> {
  claim are_shared(result, letters, earlier)

  List.filled_by(letters.size, slot => Size(slot)).filter(slot => mentions(earlier, letters[slot]))
}

fn coordinates_in(index: [Size], slots: [Size]) -> Index {
  claim result == picked(index, slots)

  slots.map(slot => index[slot])
}

// Adds every term that starts with the components that the assignment gives the first `at`
// operands. `so_far` is the product of those.
fn Product.add_terms(
  self,
  edit table: Sparse,
  lookups: [Lookup],
  at: Size,
  assignment: Assignment,
  so_far: Fraction,
) {
  proved require at <= @operands.size and @are_lookups(lookups)
  proved require so_far.exact() == product_of(@operands[..at], assignment)
  proved require is_within(assignment, @dimension) and has_shape(table, @free.size, @dimension)
  claim has_shape(table, @free.size, @dimension)
  claim @has_gained(table, old table, terms_from(assignment, at))

  operand = @operands.get(at) else {
    index = index_of(@free, assignment)
    sum = table.value(index).plus(so_far)
    table.set(index, sum)
    proof @gains_one_term(table, old table, assignment)
    return
  }

  key = coordinates_in(index_of(operand.letters, assignment), lookups[at].slots)
  positions: [Size] = lookups[at].groups.get(key) else []
  proof @group_fits(lookups[at], at, assignment, positions)
  proof @gains_nothing(table, assignment, at)
  for count, position in positions {
    invariant has_shape(table, @free.size, @dimension)

    // The terms of each component so far have been added, and no others.
    invariant @has_gained(table, old table, terms_through(assignment, at, positions[..count]))

    index = operand.table.nonzero.key_at(position)
    spec before = table
    if extended(assignment, operand.letters, index) is some(next) {
      proof @next_fits(assignment, at, position, next)
      product = so_far.times(operand.table.nonzero.value_at(position))
      @add_terms(edit table, lookups, at + 1, next, product)
      proof @gains_more(table, before, old table, assignment, at, positions, count, next)
    } else {
      proof @gains_no_more(table, old table, assignment, at, positions, count)
    }
  }

  proof @gains_all(table, old table, assignment, at, positions)
}

// Gives each letter the coordinate in its slot, unless a letter's two slots differ, as in a trace.
fn extended(assignment: Assignment, letters: [Letter], index: [Size]) -> Assignment? {
  proved require index.size == letters.size
  claim if result is some(next) {
    is_extended(next, assignment, letters, index)
  } else {
    every other: Assignment { index_at(letters, other) != index }
  }

  var next = assignment
  for slot, letter in letters {
    invariant every each: Letter {
      if letters[..slot].has(each) {
        any done in 0..slot { letters[done] == each and next[each] == index[done] }
      } else {
        next[each] == assignment[each]
      }
    }

    next[letter] = index[slot]
  }

  if every slot, letter in letters { next[letter] == index[slot] } { next } else { none }
}

fn index_of(letters: [Letter], assignment: Assignment) -> Index {
  claim result == index_at(letters, assignment)

  letters.map(letter => assignment[letter])
}
