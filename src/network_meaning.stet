// What a network stands for, with none of the code's shortcuts.
part of network

pub spec fn index_at(letters: [Letter], assignment: Assignment) -> [Size] {
  letters.map(letter => assignment[letter])
}

pub spec fn Operand.at(self, assignment: Assignment) -> Rational {
  @table.exact(index_at(@letters, assignment))
}

pub spec fn product_of(operands: [Operand], assignment: Assignment) -> Rational {
  last = operands.last() else return Rational.one()
  product_of(operands[..operands.size - 1], assignment).times(last.at(assignment))
}

// The operands' product, added up over every coordinate for each summed letter.
pub spec fn sum_over(
  operands: [Operand],
  summed: [Letter],
  assignment: Assignment,
  dimension: Size,
) -> Rational {
  decreases summed.size

  letter = summed.first() else return product_of(operands, assignment)
  sum_of(
    range_list(0, dimension)
      .map(k => sum_over(operands, summed[1..], assigned(assignment, letter, k), dimension))
  )
}

pub spec fn is_mentioned(operands: [Operand], letter: Letter) -> Bool {
  any operand in operands { operand.letters.has(letter) }
}

// A table's component, once each of its first slots has been multiplied by its matrix, if it has
// one.
pub spec fn moved_value(
  table: Sparse,
  matrices: [Frozen<Sparse>?],
  index: [Size],
  dimension: Size,
) -> Rational {
  decreases matrices.size

  if matrices.is_empty() { return table.exact(index) }
  at = matrices.size - 1
  matrix = matrices[at] else return moved_value(table, matrices[..at], index, dimension)
  row = index.get(at) else return Rational.zero()
  sum_of(range_list(0, dimension).map(k => {
    matrix.exact([row, k])
      .times(moved_value(table, matrices[..at], with_coordinate(index, at, k), dimension))
  }))
}

pub spec fn with_coordinate(index: [Size], at: Int, coordinate: Size) -> [Size] {
  if 0 <= at < index.size { index.with_item_at(at, coordinate) } else { index }
}

pub spec fn Network.value(self, assignment: Assignment, dimension: Size) -> Rational {
  sum_over(@operands, @spares, assignment, dimension)
}

pub spec fn Network.has_one_more_factor(
  self,
  earlier: Network,
  letters: [Letter],
  table: Sparse,
  matrices: [Frozen<Sparse>?],
) -> Bool {
  every dimension: Size {
    every assignment: Assignment {
      @value(assignment, dimension) == earlier.value(assignment, dimension)
        .times(moved_value(table, matrices, index_at(letters, assignment), dimension))
    }
  }
}

// Its spares come straight after the written letters, and are the only others that it mentions.
pub spec fn Network.has_only_its_spares(self) -> Bool {
  @spares.all_distinct(letter => letter) and every letter: Letter {
    @spares.has(letter) == (written_count <= letter < written_count + @spares.size)
      and (letter < written_count or is_mentioned(@operands, letter) == @spares.has(letter))
  }
}
