// A network is some tables with a letter for each slot, which are multiplied and then summed over
// some of those letters.
part proofs/separate_sums, proofs/sum_over

import ./formula { WrittenLetter, written_count }
import ./rational { Rational, sum_of, total }
import ./sparse { Sparse }

// Raising or lowering an index takes a spare letter. A term may have each written letter at both
// heights, so there are two spares for each, which are numbered after them.
pub const letter_count = 3 * written_count
pub type Letter = Int where 0 <= it < letter_count

pub fn widened(letters: [WrittenLetter]) -> List<Letter> {
  claim result == letters

  letters.map(letter => Letter(letter))
}

pub data Operand { letters: List<Letter>, table: Frozen<Sparse> }

// The coordinate that each letter stands for.
pub type Assignment = [Size; letter_count]

pub fn assigned(take assignment: Assignment, letter: Letter, coordinate: Size) -> Assignment {
  claim every each: Letter {
    result[each] == if each == letter { coordinate } else { (old assignment)[each] }
  }

  assignment[letter] = coordinate
  assignment
}

pub spec fn index_at(letters: [Letter], assignment: Assignment) -> [Size] {
  letters.map(letter => assignment[letter])
}

pub spec fn Operand.at(self, assignment: Assignment) -> Rational {
  @table.exact(index_at(@letters, assignment))
}

pub spec fn product_of(operands: [Operand], assignment: Assignment) -> Rational {
  last = operands.last() else return Rational.one()
  product_of(operands[..operands.size - 1], assignment).times(last.at(assignment))
}

// The operands' product, added up over every coordinate for each summed letter.
pub spec fn sum_over(
  operands: [Operand],
  summed: [Letter],
  assignment: Assignment,
  dimension: Size,
) -> Rational {
  decreases summed.size

  letter = summed.first() else return product_of(operands, assignment)
  sum_of(
    range_list(0, dimension)
      .map(k => sum_over(operands, summed[1..], assigned(assignment, letter, k), dimension))
  )
}

pub spec fn is_mentioned(operands: [Operand], letter: Letter) -> Bool {
  any operand in operands { operand.letters.has(letter) }
}
