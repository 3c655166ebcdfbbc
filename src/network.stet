// A network is some tables with a letter for each slot, which are multiplied and then summed over
// some of those letters. This file turns a term's factors into one.
//
// An index is raised or lowered by one more table and a spare letter, so that T[^a,b] is
// T[x,b] g[^a,^x], summed over the spare x. Moving an index can fill in a large table, and this
// leaves `product.contract` free to move it on a smaller one.
part network_meaning, proofs/separate_sums, proofs/spares, proofs/sum_over

import ./formula { WrittenLetter, written_count }
import ./rational { Rational, sum_of, total }
import ./sparse { Sparse }

// A term may have each written letter at both heights, so there are two spares for each, which are
// numbered after them.
pub const letter_count = 3 * written_count
pub type Letter = Int where 0 <= it < letter_count

pub fn widened(letters: [WrittenLetter]) -> List<Letter> {
  claim result == letters

  letters.map(letter => Letter(letter))
}

pub data Operand { letters: List<Letter>, table: Frozen<Sparse> }

// The coordinate that each letter stands for.
pub type Assignment = [Size; letter_count]

pub fn assigned(take assignment: Assignment, letter: Letter, coordinate: Size) -> Assignment {
  claim every each: Letter {
    result[each] == if each == letter { coordinate } else { (old assignment)[each] }
  }

  assignment[letter] = coordinate
  assignment
}

pub type Network { pub readonly operands: List<Operand>, pub readonly spares: List<Letter> }

pub fn Network.new() -> Network { Network { operands: [], spares: [] } }

// Multiplies the network by a table. For each slot, `matrices` has the one that moves its index, if
// any does. No two factors share a spare letter, so their sums can be written as one.
pub fn Network.add_factor(
  edit self,
  letters: [WrittenLetter],
  table: Frozen<Sparse>,
  matrices: [Frozen<Sparse>?],
) {
  proved require @has_only_its_spares() and matrices.size == letters.size
  claim @has_only_its_spares()
  claim every letter: WrittenLetter {
    is_mentioned(@operands, letter) == (is_mentioned(old @operands, letter) or letters.has(letter))
  }

  claim @has_one_more_factor(old self, letters, table, matrices)

  more = factor_network(widened(letters), table, matrices, written_count + @spares.size)
  @operands.extend(more.operands)
  @spares.extend(more.spares)
  proof @one_more_factor(old self, more, letters, table, matrices)
}

// The matrices move the table's first indices, and the rest stay as they're stored.
fn factor_network(
  letters: [Letter],
  table: Frozen<Sparse>,
  matrices: [Frozen<Sparse>?],
  first_spare: Int,
) -> Network {
  proved require matrices.size <= letters.size and every letter in letters { letter < first_spare }
  claim result.has_letters(letters, first_spare)
  claim result.gives_factor(letters, table, matrices)

  if matrices.is_empty() {
    stored = Operand { letters: copy letters, table }
    proof alone(stored)
    return Network { operands: [stored], spares: [] }
  }

  at = matrices.size - 1
  weights = matrices[at] else return factor_network(letters, table, matrices[..at], first_spare)
  spare = Letter(first_spare)
  matrix = Operand { letters: [letters[at], spare], table: weights }
  var renamed = copy letters
  renamed[at] = spare
  rest = factor_network(renamed, table, matrices[..at], spare + 1)
  proof Move { letters, table, matrices, spare, matrix, rest }.gives_factor()
  Network { operands: [matrix] + rest.operands, spares: [spare] + rest.spares }
}
