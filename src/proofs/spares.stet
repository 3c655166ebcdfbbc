// Why summing over a spare letter moves an index.
part of network

// The network has these letters, and spares that are numbered from `first_spare`.
spec fn Network.has_letters(self, letters: [Letter], first_spare: Int) -> Bool {
  @spares.all_distinct(letter => letter) and every letter: Letter {
    @spares.has(letter) == (first_spare <= letter < first_spare + @spares.size)
      and is_mentioned(@operands, letter) == (letters.has(letter) or @spares.has(letter))
  }
}

spec fn Network.gives_factor(
  self,
  letters: [Letter],
  table: Sparse,
  matrices: [Frozen<Sparse>?],
) -> Bool {
  every dimension: Size {
    every assignment: Assignment {
      @value(assignment, dimension)
        == moved_value(table, matrices, index_at(letters, assignment), dimension)
    }
  }
}

// The last of the matrices is applied by `matrix`, and the others by `rest`.
data Move {
  letters: [Letter],
  table: Frozen<Sparse>,
  matrices: [Frozen<Sparse>?],
  spare: Letter,
  matrix: Operand,
  rest: Network,
}

spec fn Move.is_sound(self) -> Bool {
  at = @matrices.size - 1
  if at < 0 or at >= @letters.size { return false }
  weights = @matrices[at] else return false
  renamed = @letters.with_item_at(at, @spare)
  (every letter in @letters { letter < @spare })
    and @matrix.letters == [@letters[at], @spare]
    and identical(@matrix.table, weights)
    and @rest.has_letters(renamed, @spare + 1)
    and @rest.gives_factor(renamed, @table, @matrices[..at])
}

proof fn Move.gives_factor(self) {
  require @is_sound()
  claim every dimension: Size {
    every assignment: Assignment {
      sum_over([@matrix] + @rest.operands, [@spare] + @rest.spares, assignment, dimension)
        == moved_value(@table, @matrices, index_at(@letters, assignment), dimension)
    }
  } by {
    @sums_agree(assignment, dimension)
  }
}

proof fn Move.sums_agree(self, assignment: Assignment, dimension: Size) {
  spec operands = [@matrix] + @rest.operands
  spec spares = [@spare] + @rest.spares
  spec index = index_at(@letters, assignment)

  require @is_sound()

  claim sum_over(operands, spares, assignment, dimension)
    == moved_value(@table, @matrices, index, dimension)

  at = @matrices.size - 1
  row = index[at]
  axes = range_list(0, dimension)
  ours = axes.map(k => sum_over(operands, spares[1..], assigned(assignment, @spare, k), dimension))
  written = axes.map(k => {
    @matrix.table.exact([row, k])
      .times(moved_value(@table, @matrices[..at], with_coordinate(index, at, k), dimension))
  })

  prove spares[1..] == @rest.spares
  prove every k in 0..dimension { ours[k] == written[k] } by {
    @terms_agree(assignment, dimension, k)
  }

  prove ours == written
  prove moved_value(@table, @matrices, index, dimension) == sum_of(written)
}

proof fn Move.terms_agree(self, assignment: Assignment, dimension: Size, k: Size) {
  spec at = @matrices.size - 1
  spec index = index_at(@letters, assignment)
  spec next = assigned(assignment, @spare, k)

  require @is_sound()

  claim sum_over([@matrix] + @rest.operands, @rest.spares, next, dimension)
    == @matrix.table.exact([index[at], k])
      .times(moved_value(@table, @matrices[..at], with_coordinate(index, at, k), dimension))

  sums_multiply([@matrix], [], @rest.operands, @rest.spares, next, dimension)
  alone(@matrix)
  prove index_at(@letters.with_item_at(at, @spare), next) == with_coordinate(index, at, k)
  prove @rest.value(next, dimension)
    == moved_value(@table, @matrices[..at], with_coordinate(index, at, k), dimension)
}

proof fn Network.one_more_factor(
  self,
  earlier: Network,
  more: Network,
  letters: [WrittenLetter],
  table: Sparse,
  matrices: [Frozen<Sparse>?],
) {
  require earlier.has_only_its_spares()
  require more.has_letters(letters, written_count + earlier.spares.size)
  require more.gives_factor(letters, table, matrices)
  require identical(@operands, earlier.operands + more.operands),
    @spares == earlier.spares + more.spares
  claim @has_only_its_spares()
  claim @has_one_more_factor(earlier, letters, table, matrices)

  prove every dimension: Size {
    every assignment: Assignment {
      @value(assignment, dimension)
        == earlier.value(assignment, dimension).times(more.value(assignment, dimension))
    }
  } by {
    sums_multiply(
      earlier.operands, earlier.spares, more.operands, more.spares, assignment, dimension,
    )
  }
}
