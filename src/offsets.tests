import random
import ./matrix { Matrix }
import ./plain { rows_where }

test "they zero 98 in 100 of a scattered list's terms" {
  var rng = random.new(1), nonzero = 0
  rows = Matrix { rows: rows_where(24, (_, _) => rng.below(10) < 4) }.bit_rows()
  offsets = choose(rows)
  for _ in 0..10_000 {
    subset = u32(rng.below(1 << 24))
    factors = List.filled_by(24, row => (rows[row] & subset).count_ones() - offsets[row])
    nonzero += Int(not factors.has(0))
  }

  expect nonzero < 200
}
