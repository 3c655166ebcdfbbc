part of site

proof fn letters_are_known(sum: Sum, term: Term, operands: [Operand]) {
  require formula.are_sorted_out(formula.slots_of(term.factors), sum.free, term.summed)
  require operands.size == term.factors.size
  require every at, factor in term.factors { operands[at].letters == letters_of(factor.slots) }
  claim product.are_letters_of(operands, term.summed, letters_of(sum.free))

  slots = formula.slots_of(term.factors)
  prove every slot in sum.free { not term.summed.has(slot.letter) } by {
    prove formula.is_sorted_out(slot.letter, slots, sum.free, term.summed)
  }

  prove every slot in slots {
    term.summed.has(slot.letter) or letters_of(sum.free).has(slot.letter)
  } by {
    prove formula.is_sorted_out(slot.letter, slots, sum.free, term.summed)
  }

  prove every factor in term.factors {
    every slot in factor.slots { slots.has(slot) }
  }
}
