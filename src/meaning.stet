// What a sum stands for at a point, with none of the code's shortcuts.
part of site

spec fn Site.sum_value(self, terms: [Term], assignment: Assignment) -> Rational {
  last = terms.last() else return Rational.zero()
  value = last.coefficient.exact().times(@summed_value(last.factors, last.summed, assignment))
  @sum_value(terms[..terms.size - 1], assignment).plus(value)
}

// The factors' product, added up over every coordinate for each summed letter.
spec fn Site.summed_value(
  self,
  factors: [Factor],
  summed: [WrittenLetter],
  assignment: Assignment,
) -> Rational {
  decreases summed.size

  letter = summed.first() else return @product_value(factors, assignment)
  sum_of(
    range_list(0, @dimension())
      .map(k => @summed_value(factors, summed[1..], assigned(assignment, letter, k)))
  )
}

spec fn Site.product_value(self, factors: [Factor], assignment: Assignment) -> Rational {
  last = factors.last() else return Rational.one()
  value = @factor_value(last.tensor, last.slots, index_at(letters_of(last.slots), assignment))
  @product_value(factors[..factors.size - 1], assignment).times(value)
}

// A tensor's component, with its first indices at the heights of `slots` and the rest as stored.
spec fn Site.factor_value(self, tensor: Str, slots: [Slot], index: [Size]) -> Rational {
  decreases slots.size

  last = slots.last() else return @stored_value(tensor, index)
  at = slots.size - 1
  if last.height == @conventions.stored_height(tensor, at) {
    return @factor_value(tensor, slots[..at], index)
  }

  sum_of(range_list(0, @dimension()).map(k => {
    @weight(last.height, index, at, k)
      .times(@factor_value(tensor, slots[..at], with_coordinate(index, at, k)))
  }))
}

// The metric's component, or its inverse's, that links a slot's coordinate to `column`.
spec fn Site.weight(self, height: Height, index: [Size], at: Int, column: Size) -> Rational {
  (some(metric), some(row)) = (@metric, index.get(at)) else return Rational.zero()
  metric.matrix(height).exact([row, column])
}

spec fn Site.stored_value(self, tensor: Str, index: [Size]) -> Rational {
  full = @spacetime.tables.get(tensor)?.get(@point) else return Rational.zero()
  full.exact(index)
}
