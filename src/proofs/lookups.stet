// Why a lookup finds just the components that fit.
part of product

spec fn index_in(table: Sparse, position: Int) -> [Size] {
  if 0 <= position < table.nonzero.size { table.nonzero.key_at(position) } else { [] }
}

spec fn picked(index: [Size], slots: [Size]) -> [Size] { slots.map(slot => index.get(slot) else 0) }

spec fn are_shared(slots: [Size], letters: [Letter], earlier: [Operand]) -> Bool {
  every slot: Size {
    slots.has(slot) == (slot < letters.size and is_mentioned(earlier, letters[slot]))
  }
}

spec fn group_at(groups: Map<Index, List<Size>>, key: [Size]) -> [Size] { groups.get(key) else [] }

// Each of the table's first `count` components is in its own group, once.
spec fn are_grouped(
  groups: Map<Index, List<Size>>,
  slots: [Size],
  table: Sparse,
  count: Int,
) -> Bool {
  every key: Index {
    group_at(groups, key).all_distinct(position => position) and every position: Size {
      group_at(groups, key).has(position)
        == (position < count and picked(index_in(table, position), slots) == key)
    }
  }
}

spec fn Product.is_lookup(self, lookup: Lookup, at: Int) -> Bool {
  opaque
  operand = @operands.get(at) else return false
  are_shared(lookup.slots, operand.letters, @operands[..at])
    and are_grouped(lookup.groups, lookup.slots, operand.table, operand.table.nonzero.size)
    and has_indexes_within(operand, @dimension)
}

spec fn has_indexes_within(operand: Operand, dimension: Size) -> Bool {
  every position in 0..operand.table.nonzero.size {
    is_index(index_in(operand.table, position), operand.letters.size, dimension)
  }
}

spec fn Product.are_lookups(self, lookups: [Lookup]) -> Bool {
  lookups.size == @operands.size and every at, lookup in lookups { @is_lookup(lookup, at) }
}

// This component of operand `at` agrees with `start` on the earlier operands' letters.
spec fn Product.fits(self, start: Assignment, at: Size, position: Size) -> Bool {
  operand = @operands.get(at) else return false
  index = index_in(operand.table, position)
  position < operand.table.nonzero.size
    and is_index(index, operand.letters.size, @dimension)
    and every slot, letter in operand.letters {
      if is_mentioned(@operands[..at], letter) { index[slot] == start[letter] }
    }
}

spec fn Product.are_fitting(self, start: Assignment, at: Size, positions: [Size]) -> Bool {
  at < @operands.size
    and positions.all_distinct(position => position)
    and has_indexes_within(@operands[at], @dimension)
    and every position: Size { positions.has(position) == @fits(start, at, position) }
}

proof fn Product.group_fits(self, lookup: Lookup, at: Size, start: Assignment, positions: [Size]) {
  require at < @operands.size, @is_lookup(lookup, at)
  require positions
    == group_at(lookup.groups, picked(index_at(@operands[at].letters, start), lookup.slots))
  claim @are_fitting(start, at, positions)

  prove every position: Size { positions.has(position) == @fits(start, at, position) } by {
    same_picks(
      index_in(@operands[at].table, position),
      index_at(@operands[at].letters, start),
      lookup.slots,
    )
  }
}

proof fn same_picks(first: [Size], second: [Size], slots: [Size]) {
  claim (picked(first, slots) == picked(second, slots))
    == every slot in slots { (first.get(slot) else 0) == (second.get(slot) else 0) }
}

spec fn is_extended(next: Assignment, start: Assignment, letters: [Letter], index: [Size]) -> Bool {
  index_at(letters, next) == index
    and every letter: Letter { letters.has(letter) or next[letter] == start[letter] }
}

proof fn Product.next_fits(self, start: Assignment, at: Size, position: Size, next: Assignment) {
  require at < @operands.size, @fits(start, at, position), is_within(start, @dimension)
  require is_extended(next, start, @operands[at].letters, index_in(@operands[at].table, position))
  claim is_within(next, @dimension) and agree(start, next, @operands[..at], [])
  claim product_of(@operands[..at + 1], next) == product_of(@operands[..at], start)
    .times(@operands[at].table.nonzero.value_at(position).exact())

  same_product(@operands[..at], start, next)
}
