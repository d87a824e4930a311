test "a fraction prints in lowest terms" {
  expect "{Fraction(4, 6)}" == "2/3"
  expect "{Fraction(6, 6)}" == "1"
  expect "{Fraction(0, 6)}" == "0"
  expect "{Fraction(9, 6)}" == "3/2"
}

test "cofactors lead to the least common multiple" (x: u16, y: u16) {
  if y == 0 { return }
  (for_x, for_y) = cofactors(Nat.from_u64(x), Nat.from_u64(y))
  expect for_x == Nat.from_u64(u64(y / Int(x).gcd(y)))
  expect for_y == Nat.from_u64(u64(x / Int(x).gcd(y)))
}
