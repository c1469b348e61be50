fn chance_of(count: u64, total: u64) -> Chance { chance(Nat.from_u64(count), Nat.from_u64(total)) }

test "a chance is rounded to the nearest basis point, and a tie goes up" {
  expect chance_of(1, 3) == :about(3_333) and chance_of(2, 3) == :about(6_667)
  expect chance_of(1, 32) == :about(313)
  expect chance_of(1, 20_000) == :about(1) and chance_of(19_998, 19_999) == :about(9_999)
}

test "only none of the draws is impossible, and only all of them is forced" {
  expect chance_of(0, 7) == :impossible and chance_of(7, 7) == :forced
  expect chance_of(1, 20_001) == :remote and chance_of(19_999, 20_000) == :nearly_certain

  huge = Nat.from_u64(10).pow(400)
  expect chance(Nat.from_u64(1), huge) == :remote
  expect chance(huge, huge.add(Nat.from_u64(1))) == :nearly_certain
}

test "with no draws at all, a pair is impossible and not forced" {
  expect chance_of(0, 0) == :impossible
}

test "a fraction is in its lowest terms" (count: u16, others: u16) {
  total = u64(count) + others + 1
  scale = Nat.from_u64(14_833).pow(9)
  found = fraction(Nat.from_u64(count).mul(scale), Nat.from_u64(total).mul(scale))
  expect found.numerator.to_u64() == count / total.gcd(count)
  expect found.denominator.to_u64() == total / total.gcd(count)
}
