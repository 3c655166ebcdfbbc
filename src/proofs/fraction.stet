part of fraction

// A sum doesn't depend on how its first term is written.
pub proof fn sums_of_equals(sum: Ratio, first: Ratio, same: Ratio, second: Ratio) {
  require sum.equals(first.plus(second)), first.equals(same), second.below > 0
  claim sum.equals(same.plus(second))
}

pub proof fn equals_is_transitive(first: Ratio, second: Ratio, third: Ratio) {
  require first.equals(second), second.equals(third)
  claim first.equals(third)
}

proof fn spelling_reads_back(value: Fraction) {
  claim is_fraction(value.spelling()) and meaning(value.spelling()) == value.ratio()

  digits_are_plain(value)
  decimal_back(value.numerator.magnitude.value())
  decimal_back(value.denominator.value())
}

proof fn digits_are_plain(value: Fraction) {
  spec above = decimal(value.numerator.magnitude.value())
  spec below = decimal(value.denominator.value())
  claim is_number(above) and is_number(below)
  claim above.find('/') is none and (above + ['/'] + below).find('/') == above.size
}
