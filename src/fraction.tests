pub fn parsed(text: Str) -> Fraction {
  Fraction.parse(text) else panic("a test's fraction is valid")
}

test "a fraction is read into lowest terms" {
  expect "{parsed("-4/54")}" == "-2/27"
  expect "{parsed("006/3")}" == "2"
  expect parsed(each("0", "-0", "0/5", "-0/5")) == Fraction.zero()
}

test "other text is refused" {
  text = each("", "-", "--1", "+1", "1/", "/2", "1/0", "0/0", "1/-2", "1/2/3", "0.5", "1e3", " 1")
  expect Fraction.parse(text) is none
}

test "there's no limit on digits" {
  text = "-1/1{"0".repeat(6000)}"
  expect "{parsed(text)}" == text
  expect "{parsed(text).plus(parsed(text))}" == "-1/5{"0".repeat(5999)}"
}

type Denominator = u16 where it > 0

test "sums match small integers' arithmetic" (a: i16, b: Denominator, c: i16, d: Denominator) {
  above = Int(a) * Int(d) + Int(c) * Int(b)
  below = Int(b) * Int(d)
  common = above.abs().gcd(below)
  expected = "{above / common}/{below / common}".trim_suffix("/1")

  first = parsed("{a}/{b}")
  expect "{first.plus(parsed("{c}/{d}"))}" == expected
  expect first.plus(first.negated()) == Fraction.zero()
}

test "products match small integers' arithmetic" (a: i16, b: Denominator, c: i16, d: Denominator) {
  first = parsed("{a}/{b}")
  expect first.times(parsed("{c}/{d}")) == parsed("{Int(a) * Int(c)}/{Int(b) * Int(d)}")
  if a != 0 { expect first.times(first.reciprocal()) == Fraction.one() }
}
