// Exact fractions of any size.
part proofs/fraction

import big { Integer, Nat }
import ./divisors { gcd, greatest_common }
import ./rational { Ratio, Rational }

// A Fraction is kept in lowest terms, so `==` compares values.
pub type Fraction { numerator: Integer, denominator: Nat }
  claim @denominator.value() > 0 and gcd(@numerator.magnitude.value(), @denominator.value()) == 1

spec fn Fraction.ratio(self) -> Ratio {
  Ratio { above: @numerator.value(), below: @denominator.value() }
}

// The number that the fraction stands for. State claims about arithmetic in this.
pub spec fn Fraction.exact(self) -> Rational {
  opaque
  Rational.of(@ratio())
}

// Every conflict is decided by `==`, and this says that it compares the numbers.
pub proof fn exact_is_faithful(first: Fraction, second: Fraction) {
  claim (first == second) == (first.exact() == second.exact())

  equality_is_by_value(first, second)
}

pub Fraction is Equal

pub Fraction is Shown {
  fn text(self) -> Text {
    claim result == @spelling()

    above = @numerator.decimal()
    if @denominator.to_u64() == 1 { above } else { "{above}/{@denominator.decimal()}" }
  }
}

pub spec fn Fraction.spelling(self) -> [u8] {
  above = signed_decimal(@numerator.value())
  if @denominator.value() == 1 { above } else { above + ['/'] + decimal(@denominator.value()) }
}

spec fn is_number(text: [u8]) -> Bool {
  text.size > 0 and every digit in text { '0' <= digit <= '9' }
}

spec fn is_fraction(text: [u8]) -> Bool {
  digits = if text.size > 0 and text[0] == '-' { text[1..] } else { text }
  slash = digits.find('/') else return is_number(digits)
  is_number(digits[..slash]) and is_number(digits[slash + 1..]) and meaning(text).below > 0
}

// The number that text such as "-4/54" stands for.
pub spec fn meaning(text: [u8]) -> Ratio {
  is_negative = text.size > 0 and text[0] == '-'
  digits = if is_negative { text[1..] } else { text }
  slash = digits.find('/') else digits.size
  Ratio {
    above: value_of_digits(digits[..slash], 10),
    below: if slash < digits.size { value_of_digits(digits[slash + 1..], 10) } else { 1 },
  }.negated_if(is_negative)
}

// What's printed reads back as the same number. So comparing fractions by their text, as `compare`
// and `rewrite` do, hides no difference.
pub proof fn spelling_is_exact(first: Fraction, second: Fraction) {
  claim is_fraction(first.spelling()) and meaning(first.spelling()) == first.ratio()
  claim (first.spelling() == second.spelling()) == (first == second)

  spelling_reads_back(first)
  equality_is_by_value(first, second)
}

pub fn Fraction.zero() -> Fraction {
  claim result.exact() == Rational.zero()

  Fraction { numerator: Integer.from_int(0), denominator: Nat.from_u64(1) }
}

pub fn Fraction.one() -> Fraction {
  claim result.exact() == Rational.one()

  Fraction { numerator: Integer.from_int(1), denominator: Nat.from_u64(1) }
}

// Reads text such as "3" or "-2/27", which needn't be in lowest terms.
pub fn Fraction.parse(text: Str) -> Fraction? {
  claim (result is not none) == is_fraction(text)
  claim if result is some(value) { value.exact() == Rational.of(meaning(text)) } by {
    if result is some(parsed) { rational.of_is_by_value(parsed.ratio(), meaning(text)) }
  }

  (above, below) = text.trim_prefix("-").cut('/')
  magnitude = try Nat.parse_decimal(above, max_digits: text.size)
  denominator = try Nat.parse_decimal(below else "1", max_digits: text.size)
  if denominator.is_zero() { return none }

  lowest_terms(Integer.from_sign_and_magnitude(text.starts_with("-"), magnitude), denominator)
}

pub fn Fraction.is_zero(self) -> Bool {
  claim result == (@exact() == Rational.zero())

  @numerator.is_zero()
}

pub fn Fraction.negated(self) -> Fraction {
  claim result.numerator.value() == -@numerator.value() and result.denominator == @denominator

  Fraction { numerator: @numerator.neg(), denominator: copy @denominator }
}

pub fn Fraction.negated_if(self, negates: Bool) -> Fraction {
  claim result.exact() == @exact().negated_if(negates) by {
    rational.of_negation(@ratio(), negates)
  }

  if negates { @negated() } else { self }
}

pub proof fn negation_laws(value: Fraction) {
  claim value.negated().negated() == value
  claim value.negated().is_zero() == value.is_zero()

  // Zero is the only fraction that equals its own negative.
  claim (value.negated() == value) == value.is_zero()
}

pub fn Fraction.plus(take self, other: Fraction) -> Fraction {
  claim result.exact() == (old self).exact().plus(other.exact()) by {
    ratios_add(result, old self, other)
  }

  if other.is_zero() { return self }
  if @is_zero() { return other }
  if @denominator == other.denominator {
    return lowest_terms(@numerator.add(other.numerator), @denominator)
  }

  // A table's denominators share most of their factors, so their least common multiple is much
  // shorter than their product, and quicker to reduce.
  common = greatest_common(@denominator, other.denominator)
  our_scale = quotient(other.denominator, common)
  their_scale = quotient(@denominator, common)
  denominator = @denominator.mul(our_scale)
  numerator =
    @numerator.mul(our_scale.to_integer()).add(other.numerator.mul(their_scale.to_integer()))

  proof divisors.dividing_out(@denominator.value(), other.denominator.value())
  spec exact = @ratio().plus(other.ratio())
  spec scaled = Ratio { above: numerator.value(), below: denominator.value() }
  prove exact.above == scaled.above * common.value()
    and exact.below == scaled.below * common.value()
  sum = lowest_terms(numerator, denominator)
  proof rational.equals_is_transitive(sum.ratio(), scaled, exact)  // Cancelling keeps the value.
  sum
}

pub fn Fraction.times(self, other: Fraction) -> Fraction {
  claim result.exact() == @exact().times(other.exact()) by {
    rational.of_product(@ratio(), other.ratio())
    rational.of_is_by_value(result.ratio(), @ratio().times(other.ratio()))
  }

  lowest_terms(@numerator.mul(other.numerator), @denominator.mul(other.denominator))
}

pub fn Fraction.reciprocal(self) -> Fraction {
  require not @is_zero()
  claim result.exact().times(@exact()) == Rational.one() by {
    rational.of_product(result.ratio(), @ratio())
    rational.of_is_by_value(result.ratio().times(@ratio()), Ratio { above: 1, below: 1 })
  }

  numerator = Integer.from_sign_and_magnitude(@numerator.negative, @denominator)
  lowest_terms(numerator, @numerator.magnitude)
}

fn lowest_terms(take numerator: Integer, take denominator: Nat) -> Fraction {
  proved require denominator.value() > 0
  claim result.ratio()
    .equals(Ratio { above: old numerator.value(), below: old denominator.value() })

  proof divisors.dividing_out(numerator.magnitude.value(), denominator.value())
  common = greatest_common(numerator.magnitude, denominator)
  if common.to_u64() == 1 { return Fraction { numerator, denominator } }

  magnitude = quotient(numerator.magnitude, common)
  Fraction {
    numerator: Integer.from_sign_and_magnitude(numerator.negative, magnitude),
    denominator: quotient(denominator, common),
  }
}

fn quotient(number: Nat, factor: Nat) -> Nat {
  division = number.div_rem(factor) else panic("a denominator's factor is never zero")
  division.quotient
}
