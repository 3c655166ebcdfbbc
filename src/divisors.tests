test "it agrees with the library's" (first: List<u64>, second: List<u64>, shared: List<u64>) {
  factor = each(Nat.from_u64(1), Nat.from_limbs(shared))
  (x, y) = (Nat.from_limbs(first).mul(factor), Nat.from_limbs(second).mul(factor))
  expect greatest_common(x, y) == x.gcd(y)
}

fn near_power_of_two(bits: Size, offset: Int) -> Nat {
  Nat.from_u64(1).shl(bits).to_integer().add_int(offset).magnitude
}

test "numbers at the edges of a machine word don't overflow" {
  x = near_power_of_two(each(0, 61, 62, 63, 64, 124, 128), each(-1..=1))
  y = near_power_of_two(each(0, 61, 62, 63, 64, 124, 128), each(-1..=1))
  expect greatest_common(x, y) == x.gcd(y)
}

test "neighboring Fibonacci numbers, which take the most steps, have no common factor" {
  var smaller = Nat.zero(), larger = Nat.from_u64(1)
  for _ in 0..400 {
    smaller = replace(edit larger, larger.add(smaller))
    expect greatest_common(larger, smaller) == Nat.from_u64(1)
  }
}
