test "a chance is rounded to the nearest basis point, and a tie goes up" {
  expect chance(1, 3) == :about(3_333) and chance(2, 3) == :about(6_667)
  expect chance(1, 32) == :about(313)
  expect chance(1, 20_000) == :about(1) and chance(19_998, 19_999) == :about(9_999)
}

test "only none of the draws is impossible, and only all of them is forced" {
  expect chance(0, 7) == :impossible and chance(7, 7) == :forced
  expect chance(1, 20_001) == :remote and chance(19_999, 20_000) == :nearly_certain

  expect chance(1, matrix.max_count) == :remote
  expect chance(matrix.max_count - 1, matrix.max_count) == :nearly_certain
}

test "with no draws at all, a pair is impossible and not forced" {
  expect chance(0, 0) == :impossible
}

test "a fraction is in its lowest terms" (count: u16, others: u16) {
  total = u64(count) + others + 1
  scale = i128(14_833.pow(4)) * 14_833.pow(3)
  found = fraction(scale * count, scale * total)
  expect found.numerator == count / total.gcd(count)
  expect found.denominator == total / total.gcd(count)
}
