fn fine_chance_of(count: Count, total: Count) -> Chance<basis_points> {
  chance<basis_points>(count, total)
}

test "a chance is rounded to the nearest basis point, and a tie goes up" {
  expect fine_chance_of(1, 3) == :about(3_333) and fine_chance_of(2, 3) == :about(6_667)
  expect fine_chance_of(1, 32) == :about(313)
  expect fine_chance_of(1, 20_000) == :about(1) and fine_chance_of(19_998, 19_999) == :about(9_999)
}

test "only none of the draws is impossible, and only all of them is forced" {
  expect fine_chance_of(0, 7) == :impossible and fine_chance_of(7, 7) == :forced
  expect fine_chance_of(1, 20_001) == :remote and fine_chance_of(19_999, 20_000) == :nearly_certain

  expect fine_chance_of(1, matrix.max_count) == :remote
  expect fine_chance_of(matrix.max_count - 1, matrix.max_count) == :nearly_certain
}

test "with no draws at all, a pair is impossible and not forced" {
  expect fine_chance_of(0, 0) == :impossible
}

fn rough_chance_of(count: Count, total: Count) -> Chance<percent> {
  Finding.of(count, total, to_nat(1)).rough_chance()
}

test "a rough chance is rounded once to the nearest percent, and a tie goes up" {
  expect rough_chance_of(1, 3) == :about(33) and rough_chance_of(2, 3) == :about(67)
  expect rough_chance_of(1, 8) == :about(13)
  expect fine_chance_of(12_496, 100_000) == :about(1_250)
    and rough_chance_of(12_496, 100_000) == :about(12)
  expect rough_chance_of(matrix.max_count / 8 - 1, matrix.max_count) == :about(12)
  expect rough_chance_of(1, 200) == :about(1) and rough_chance_of(198, 199) == :about(99)
}

test "a rough chance never rounds an open pair to impossible or forced" {
  expect rough_chance_of(0, 7) == :impossible and rough_chance_of(7, 7) == :forced
  expect Finding.without_draws().rough_chance() == :impossible
  expect rough_chance_of(1, 201) == :remote and rough_chance_of(199, 200) == :nearly_certain

  expect rough_chance_of(1, matrix.max_count) == :remote
  expect rough_chance_of(matrix.max_count - 1, matrix.max_count) == :nearly_certain
}

test "a fraction is in its lowest terms" (count: u16, others: u16) {
  total = u64(count) + others + 1
  scale = i128(14_833.pow(4)) * 14_833.pow(3)
  found = fraction(scale * count, scale * total)
  expect found.numerator == count / total.gcd(count)
  expect found.denominator == total / total.gcd(count)
}
