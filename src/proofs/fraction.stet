part of fraction

proof fn equality_is_by_value(first: Fraction, second: Fraction) {
  claim (first == second) == first.ratio().equals(second.ratio())

  if first.ratio().equals(second.ratio()) {
    divisors.lowest_terms_are_unique(
      first.numerator.magnitude.value(),
      first.denominator.value(),
      second.numerator.magnitude.value(),
      second.denominator.value(),
    )
    first.numerator.equals_by_value(second.numerator)
    first.denominator.equals_by_value(second.denominator)
  }
}

proof fn ratios_add(sum: Fraction, first: Fraction, second: Fraction) {
  require sum.ratio().equals(first.ratio().plus(second.ratio()))
  claim sum.exact() == first.exact().plus(second.exact())

  rational.of_sum(first.ratio(), second.ratio())
  rational.of_is_by_value(sum.ratio(), first.ratio().plus(second.ratio()))
}

proof fn spelling_reads_back(value: Fraction) {
  claim is_fraction(value.spelling()) and meaning(value.spelling()) == value.ratio()

  digits_are_plain(value)
  decimal_back(value.numerator.magnitude.value())
  decimal_back(value.denominator.value())
}

proof fn digits_are_plain(value: Fraction) {
  spec above = decimal(value.numerator.magnitude.value())
  spec below = decimal(value.denominator.value())
  claim is_number(above) and is_number(below)
  claim above.find('/') is none and (above + ['/'] + below).find('/') == above.size
}
