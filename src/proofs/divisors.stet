part of divisors

// `gcd` is a sum of multiples of its arguments. These are the multipliers.
spec data Multipliers { first: Int, second: Int }

spec fn bezout(first: Int, second: Int) -> Multipliers {
  decreases second

  if second <= 0 { return Multipliers { first: 1, second: 0 } }
  next = bezout(second, max(first, 0) % second)
  Multipliers { first: next.second, second: next.first - max(first, 0) / second * next.second }
}

proof fn gcd_is_sum(x: Int, y: Int) {
  require x >= 0, y >= 0
  claim gcd(x, y) == bezout(x, y).first * x + bezout(x, y).second * y
  decreases y

  if y > 0 { gcd_is_sum(y, x % y) }
}

spec fn divides(factor: Int, number: Int) -> Bool {
  if factor > 0 { unsigned(number) % factor == 0 } else { number == 0 }
}

proof fn divides_sum(factor: Int, a: Int, x: Int, b: Int, y: Int) {
  require factor >= 0, x >= 0, y >= 0, divides(factor, x), divides(factor, y)
  claim divides(factor, a * x + b * y)

  if factor > 0 {
    prove a * x + b * y == (a * (x / factor) + b * (y / factor)) * factor
  }
}

proof fn gcd_divides(x: Int, y: Int) {
  require x >= 0, y >= 0
  claim divides(gcd(x, y), x) and divides(gcd(x, y), y)
  decreases y

  if y > 0 {
    gcd_divides(y, x % y)
    divides_sum(gcd(x, y), x / y, y, 1, x % y)
  }
}

proof fn divides_gcd(factor: Int, x: Int, y: Int) {
  require factor >= 0, x >= 0, y >= 0, divides(factor, x), divides(factor, y)
  claim divides(factor, gcd(x, y))

  gcd_is_sum(x, y)
  divides_sum(factor, bezout(x, y).first, x, bezout(x, y).second, y)
}

proof fn small_gcds_agree(x: Int, y: Int) {
  require 0 <= x < 1 << small_bits, 0 <= y < 1 << small_bits
  claim x.gcd(y) == gcd(x, y)

  gcd_divides(x, y)
}

// Each pair is made of sums of multiples of the other, so they have the same common divisors.
proof fn steps_keep_gcd(steps: Steps, x: Int, y: Int) {
  require steps.can_be_undone(), x >= 0, y >= 0
  claim gcd(unsigned(steps.a * x + steps.b * y), unsigned(steps.c * x + steps.d * y)) == gcd(x, y)

  u = steps.a * x + steps.b * y
  v = steps.c * x + steps.d * y
  before = gcd(x, y)
  after = gcd(unsigned(u), unsigned(v))

  // The old gcd divides both new numbers, and so it divides the new gcd.
  gcd_divides(x, y)
  divides_sum(before, steps.a, x, steps.b, y)
  divides_sum(before, steps.c, x, steps.d, y)
  divides_gcd(before, unsigned(u), unsigned(v))

  // Undoing the steps shows the reverse.
  gcd_divides(unsigned(u), unsigned(v))
  divides_signed_sum(after, steps.d, u, -steps.b, v)
  divides_signed_sum(after, -steps.c, u, steps.a, v)
  determinant = steps.a * steps.d - steps.b * steps.c
  prove steps.d * u + -steps.b * v == determinant * x
  prove -steps.c * u + steps.a * v == determinant * y
  divides_gcd(after, x, y)
}

proof fn divides_signed_sum(factor: Int, a: Int, x: Int, b: Int, y: Int) {
  require factor >= 0, divides(factor, x), divides(factor, y)
  claim divides(factor, a * x + b * y)

  divides_sum(
    factor,
    if x < 0 { -a } else { a },
    unsigned(x),
    if y < 0 { -b } else { b },
    unsigned(y),
  )
}

// Dividing two numbers by their greatest common divisor is exact, and leaves them with no other.
pub proof fn dividing_out(x: Int, y: Int) {
  require x >= 0, y > 0
  claim x / gcd(x, y) * gcd(x, y) == x and y / gcd(x, y) * gcd(x, y) == y
  claim gcd(x / gcd(x, y), y / gcd(x, y)) == 1

  common = gcd(x, y)
  gcd_divides(x, y)
  gcd_is_sum(x, y)
  times = bezout(x, y)

  // This is Bezout's sum, with the common factor taken out of both terms.
  prove (times.first * (x / common) + times.second * (y / common)) * common == common

  // Some multiples of the two quotients add up to 1, so whatever divides both divides 1.
  prove times.first * (x / common) + times.second * (y / common) == 1
  divides_sum(gcd(x / common, y / common), times.first, x / common, times.second, y / common)
}

// A ratio has only one form in lowest terms.
pub proof fn lowest_terms_are_unique(a: Int, b: Int, c: Int, d: Int) {
  require a >= 0, b > 0, c >= 0, d > 0, gcd(a, b) == 1, gcd(c, d) == 1, a * d == c * b
  claim a == c and b == d

  denominator_divides(a, b, c, d)
  denominator_divides(c, d, a, b)
}

proof fn denominator_divides(a: Int, b: Int, c: Int, d: Int) {
  require a >= 0, b > 0, gcd(a, b) == 1, a * d == c * b
  claim divides(b, d)

  gcd_is_sum(a, b)
  times = bezout(a, b)
  prove d == (times.first * c + times.second * d) * b
}
