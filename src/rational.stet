// The rational numbers and their laws. Claims about arithmetic are stated in these, since each has
// just one form, and so `==` compares them.
import ./divisors { gcd }

pub spec type Rational { above: Int, below: Int }
  claim is_lowest(@above, @below)

spec fn is_lowest(above: Int, below: Int) -> Bool {
  opaque
  below > 0 and gcd(max(above, -above), below) == 1
}

// A fraction as it's written, with nothing cancelled. It's only for defining Rational, and for
// tying a Fraction's digits to one.
pub spec data Ratio { above: Int, below: Int }

pub spec fn Ratio.equals(self, other: Ratio) -> Bool {
  @below > 0 and other.below > 0 and @above * other.below == other.above * @below
}

pub spec fn Ratio.plus(self, other: Ratio) -> Ratio {
  Ratio { above: @above * other.below + other.above * @below, below: @below * other.below }
}

pub spec fn Ratio.times(self, other: Ratio) -> Ratio {
  Ratio { above: @above * other.above, below: @below * other.below }
}

pub spec fn Ratio.negated_if(self, negates: Bool) -> Ratio {
  Ratio { above: if negates { -@above } else { @above }, below: @below }
}

pub spec fn Rational.of(ratio: Ratio) -> Rational {
  opaque
  if ratio.below <= 0 { return Rational { above: 0, below: 1 } }
  magnitude = max(ratio.above, -ratio.above)
  common = gcd(magnitude, ratio.below)
  proof divisors.dividing_out(magnitude, ratio.below)
  above = magnitude / common
  Rational { above: if ratio.above < 0 { -above } else { above }, below: ratio.below / common }
}

spec fn Rational.ratio(self) -> Ratio { Ratio { above: @above, below: @below } }

pub spec fn Rational.zero() -> Rational { Rational { above: 0, below: 1 } }
pub spec fn Rational.one() -> Rational { Rational { above: 1, below: 1 } }

pub spec fn Rational.plus(self, other: Rational) -> Rational {
  opaque
  Rational.of(@ratio().plus(other.ratio()))
}

pub spec fn Rational.times(self, other: Rational) -> Rational {
  opaque
  Rational.of(@ratio().times(other.ratio()))
}

pub spec fn Rational.negated_if(self, negates: Bool) -> Rational {
  opaque
  Rational.of(@ratio().negated_if(negates))
}

pub proof fn equals_is_transitive(first: Ratio, second: Ratio, third: Ratio) {
  require first.equals(second), second.equals(third)
  claim first.equals(third)
}

proof fn of_keeps_value(ratio: Ratio) {
  require ratio.below > 0
  claim Rational.of(ratio).ratio().equals(ratio)

  divisors.dividing_out(max(ratio.above, -ratio.above), ratio.below)
}

pub proof fn of_is_by_value(first: Ratio, second: Ratio) {
  require first.below > 0, second.below > 0
  claim (Rational.of(first) == Rational.of(second)) == first.equals(second)

  (a, b) = (Rational.of(first), Rational.of(second))
  of_keeps_value(second)
  if first.equals(second) {
    equals_is_transitive(a.ratio(), first, second)
    divisors.lowest_terms_are_unique(
      max(a.above, -a.above),
      a.below,
      max(b.above, -b.above),
      b.below,
    )
  }
}

pub proof fn of_sum(first: Ratio, second: Ratio) {
  require first.below > 0, second.below > 0
  claim Rational.of(first).plus(Rational.of(second)) == Rational.of(first.plus(second))

  (a, b) = (Rational.of(first).ratio(), Rational.of(second).ratio())
  of_keeps_value(first)
  equals_are_interchangeable(a, first, b, second)
  of_is_by_value(a.plus(b), first.plus(second))
}

pub proof fn of_product(first: Ratio, second: Ratio) {
  require first.below > 0, second.below > 0
  claim Rational.of(first).times(Rational.of(second)) == Rational.of(first.times(second))

  (a, b) = (Rational.of(first).ratio(), Rational.of(second).ratio())
  of_keeps_value(first)
  equals_are_interchangeable(a, first, b, second)
  of_is_by_value(a.times(b), first.times(second))
}

pub proof fn of_negation(ratio: Ratio, negates: Bool) {
  require ratio.below > 0
  claim Rational.of(ratio).negated_if(negates) == Rational.of(ratio.negated_if(negates))

  of_keeps_value(ratio)
}

proof fn equals_are_interchangeable(a: Ratio, same_a: Ratio, b: Ratio, same_b: Ratio) {
  require a.equals(same_a), b.equals(same_b)
  claim a.plus(b).equals(same_a.plus(same_b))
  claim a.times(b).equals(same_a.times(same_b))
}

pub proof fn of_units() {
  claim Rational.of(Ratio { above: 0, below: 1 }) == Rational.zero()
  claim Rational.of(Ratio { above: 1, below: 1 }) == Rational.one()
}

proof fn is_own_ratio(a: Rational) { claim a.below > 0 and Rational.of(a.ratio()) == a }

pub proof fn units(a: Rational) {
  claim a.plus(Rational.zero()) == a and Rational.zero().plus(a) == a
  claim a.times(Rational.one()) == a and Rational.one().times(a) == a
  claim a.times(Rational.zero()) == Rational.zero() and Rational.zero().times(a) == Rational.zero()

  is_own_ratio(a)
  of_is_by_value(Ratio { above: 0, below: a.below }, Rational.zero().ratio())
}

pub proof fn commutative(a: Rational, b: Rational) {
  claim a.plus(b) == b.plus(a) and a.times(b) == b.times(a)
}

pub proof fn plus_associative(a: Rational, b: Rational, c: Rational) {
  claim a.plus(b).plus(c) == a.plus(b.plus(c))

  is_own_ratio(a)
  of_sum(a.ratio().plus(b.ratio()), c.ratio())
  of_sum(a.ratio(), b.ratio().plus(c.ratio()))
  prove a.ratio().plus(b.ratio()).plus(c.ratio()) == a.ratio().plus(b.ratio().plus(c.ratio()))
}

pub proof fn times_associative(a: Rational, b: Rational, c: Rational) {
  claim a.times(b).times(c) == a.times(b.times(c))

  is_own_ratio(a)
  of_product(a.ratio().times(b.ratio()), c.ratio())
  of_product(a.ratio(), b.ratio().times(c.ratio()))
  prove a.ratio().times(b.ratio()).times(c.ratio()) == a.ratio().times(b.ratio().times(c.ratio()))
}

pub proof fn distributive(a: Rational, b: Rational, c: Rational) {
  claim a.times(b.plus(c)) == a.times(b).plus(a.times(c))

  is_own_ratio(a)
  (x, y, z) = (a.ratio(), b.ratio(), c.ratio())
  of_product(x, y.plus(z))
  of_sum(x.times(y), x.times(z))
  ratios_distribute(x, y, z)
}

proof fn ratios_distribute(x: Ratio, y: Ratio, z: Ratio) {
  require x.below > 0, y.below > 0, z.below > 0
  claim Rational.of(x.times(y.plus(z))) == Rational.of(x.times(y).plus(x.times(z)))

  (short, long) = (x.times(y.plus(z)), x.times(y).plus(x.times(z)))
  common_factor_cancels(short, long, x.below)
}

proof fn common_factor_cancels(short: Ratio, long: Ratio, factor: Int) {
  require short.below > 0, factor > 0
  require long.above == short.above * factor, long.below == short.below * factor
  claim Rational.of(short) == Rational.of(long)

  of_is_by_value(short, long)
}

// Adds up `term` for each number below `count`.
pub spec fn total(count: Size, term: fn(Size) -> Rational) -> Rational {
  if count == 0 { Rational.zero() } else { total(count - 1, term).plus(term(count - 1)) }
}

// A spec function can call itself from `map`, but not from `total`, so it adds up a list.
pub spec fn sum_of(terms: [Rational]) -> Rational {
  last = terms.last() else return Rational.zero()
  sum_of(terms[..terms.size - 1]).plus(last)
}

pub proof fn sum_is_total(terms: [Rational], count: Size, term: fn(Size) -> Rational) {
  require terms.size == count, every k in 0..count { terms[k] == term(k) }
  claim sum_of(terms) == total(count, term)

  if count > 0 { sum_is_total(terms[..count - 1], count - 1, term) }
}

pub proof fn total_same(count: Size, f: fn(Size) -> Rational, g: fn(Size) -> Rational) {
  require every k in 0..count { f(k) == g(k) }
  claim total(count, f) == total(count, g)

  if count > 0 { total_same(count - 1, f, g) }
}

pub proof fn total_of_zeros(count: Size, f: fn(Size) -> Rational) {
  require every k in 0..count { f(k) == Rational.zero() }
  claim total(count, f) == Rational.zero()

  if count > 0 { total_of_zeros(count - 1, f) }
}

pub proof fn total_of_one_term(count: Size, f: fn(Size) -> Rational, only: Size) {
  require only < count, every k in 0..count { k == only or f(k) == Rational.zero() }
  claim total(count, f) == f(only)

  units(f(only))
  if only == count - 1 { total_of_zeros(only, f) } else { total_of_one_term(count - 1, f, only) }
}

pub proof fn total_scaled(
  count: Size,
  scale: Rational,
  f: fn(Size) -> Rational,
  scaled: fn(Size) -> Rational,
) {
  require every k in 0..count { scaled(k) == scale.times(f(k)) }
  claim total(count, scaled) == scale.times(total(count, f))

  if count > 0 {
    total_scaled(count - 1, scale, f, scaled)
    distributive(scale, total(count - 1, f), f(count - 1))
  }
}

pub proof fn total_of_sums(
  count: Size,
  f: fn(Size) -> Rational,
  g: fn(Size) -> Rational,
  both: fn(Size) -> Rational,
) {
  require every k in 0..count { both(k) == f(k).plus(g(k)) }
  claim total(count, both) == total(count, f).plus(total(count, g))

  if count > 0 {
    total_of_sums(count - 1, f, g, both)
    middle_terms_swap(total(count - 1, f), total(count - 1, g), f(count - 1), g(count - 1))
  }
}

proof fn middle_terms_swap(a: Rational, b: Rational, c: Rational, d: Rational) {
  claim a.plus(b).plus(c.plus(d)) == a.plus(c).plus(b.plus(d))

  plus_associative(b, c, d)
  commutative(b, c)  // The other steps only move parentheses.
  plus_associative(c, b, d)
}

pub proof fn totals_swap(
  rows: Size,
  columns: Size,
  cell: fn(Size, Size) -> Rational,
  row_sum: fn(Size) -> Rational,
  column_sum: fn(Size) -> Rational,
) {
  require every i: Size { i >= rows or row_sum(i) == total(columns, j => cell(i, j)) }
  require every j: Size {
    j >= columns or column_sum(j) == total(rows, i => cell(i, j))
  }

  claim total(rows, row_sum) == total(columns, column_sum)

  total_same(rows, row_sum, i => total(columns, j => cell(i, j)))
  total_same(columns, column_sum, j => total(rows, i => cell(i, j)))
  nested_totals_swap(rows, columns, cell)
}

proof fn nested_totals_swap(rows: Size, columns: Size, cell: fn(Size, Size) -> Rational) {
  claim total(rows, i => total(columns, j => cell(i, j)))
    == total(columns, j => total(rows, i => cell(i, j)))

  if rows == 0 {
    total_of_zeros(columns, j => total(rows, i => cell(i, j)))
  } else {
    last: Size = rows - 1
    nested_totals_swap(last, columns, cell)
    total_of_sums(
      columns,
      j => total(last, i => cell(i, j)),
      j => cell(last, j),
      j => total(rows, i => cell(i, j)),
    )
  }
}
