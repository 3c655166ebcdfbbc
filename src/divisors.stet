// Finds greatest common divisors. `Nat.gcd` does too, but it has no claims for a proof to use.
part proofs/divisors

import big { Integer, Nat }

// This is Euclid's definition.
pub spec fn gcd(first: Int, second: Int) -> Int {
  claim result >= 0 and (result == 0) == (first <= 0 and second <= 0)
  decreases second

  if second <= 0 { max(first, 0) } else { gcd(second, max(first, 0) % second) }
}

// Uses Lehmer's method, which takes many of Euclid's steps for each pass over a long number.
pub fn greatest_common(first: Nat, second: Nat) -> Nat {
  claim result.value() == gcd(first.value(), second.value())

  var larger = first, smaller = second
  while not smaller.is_zero() {
    invariant gcd(larger.value(), smaller.value()) == gcd(first.value(), second.value())

    if small(larger) is some(x) and small(smaller) is some(y) {
      proof small_gcds_agree(x, y)
      return Nat.from_u64(u64(x.gcd(y)))
    }

    if leading_steps(larger, smaller) is some(steps) {
      proof steps_keep_gcd(steps, larger.value(), smaller.value())
      (x, y) = (larger.to_integer(), smaller.to_integer())
      larger = combine(steps.a, x, steps.b, y)
      smaller = combine(steps.c, x, steps.d, y)
    } else {
      division = larger.div_rem(smaller) else panic("the divisor isn't zero")
      larger = replace(edit smaller, division.remainder)
    }
  }

  larger
}

// With this many bits, the sums in `leading_steps` fit in an Int.
const small_bits = 62

fn small(number: Nat) -> Int? {
  claim if result is some(value) { value == number.value() }

  value = try number.to_u64()
  if value < 1 << small_bits { Int(value) } else { none }
}

// Some of Euclid's steps, as the matrix that takes (x, y) to (ax + by, cx + dy).
data Steps { a: Int, b: Int, c: Int, d: Int }

spec fn Steps.can_be_undone(self) -> Bool { @a * @d - @b * @c == 1 or @a * @d - @b * @c == -1 }

// Returns the steps that the numbers' leading bits settle, if there are any. The proof needs only
// that they can be undone, so choosing them badly would cost time and never give a wrong answer.
fn leading_steps(larger: Nat, smaller: Nat) -> Steps? {
  claim if result is some(steps) { steps.can_be_undone() }

  if larger.compare(smaller) < 0 { return none }

  shift = max(larger.bit_length() - small_bits, 0)
  var x = small(larger.shr(shift)) else panic("only the leading bits are left")
  var y = small(smaller.shr(shift)) else panic("only the leading bits are left")
  var steps = Steps { a: 1, b: 0, c: 0, d: 1 }
  while y + steps.c > 0 and y + steps.d > 0 {
    // Each step changes only the determinant's sign, whatever the quotient is.
    invariant steps.can_be_undone()

    // The true quotient is between these two.
    quotient = (x + steps.a) / (y + steps.c)
    if quotient != (x + steps.b) / (y + steps.d) { break }

    steps = Steps {
      a: steps.c,
      b: steps.d,
      c: steps.a - quotient * steps.c,
      d: steps.b - quotient * steps.d,
    }

    x = replace(edit y, x - quotient * y)
  }

  if steps.b == 0 { none } else { steps }
}

spec fn unsigned(number: Int) -> Int { max(number, -number) }

fn combine(a: Int, x: Integer, b: Int, y: Integer) -> Nat {
  claim result.value() == unsigned(a * x.value() + b * y.value())

  x.mul_int(a).add(y.mul_int(b)).magnitude
}
