import random

fn plain_nonzero(rows: [Columns], empty_factors: Factors) -> List<u16> {
  List.filled_by(1 << columns, subset => u16(subset)).filter(subset => {
    for row, allowed in rows {
      if empty_factors[row] + (allowed & subset).count_ones() == 0 { return false }
    }

    true
  })
}

test "it finds just the subsets that leave no factor at zero" {
  var rng = random.new(each(0..6))
  var rows = List.filled_by(each(16, 23, 32), _ => u32(rng.below(1 << 32)))

  // None of its columns, all of them, and none of a mask's.
  rows[..3].copy_from([0, 0xffff, 0xfe00])

  var factors = [i16(0); max_size]
  for edit factor in factors { factor = i16(rng.below(20) - 17) }

  var nonzero = Subsets()
  Sieve(rows).sift(factors, edit nonzero)
  expect nonzero.items[..nonzero.count].sorted() == plain_nonzero(rows, factors)
}

test "a list can hold every subset, and then none" {
  sieve = Sieve([0xffff, 0])
  var nonzero = Subsets()
  sieve.sift([1; max_size], edit nonzero)
  expect nonzero.count == 1 << columns
  sieve.sift([0; max_size], edit nonzero)
  expect nonzero.count == 0
}

test "each column is ordered once" (rows: [Columns; 20]) {
  expect order_columns(rows).sorted() == List.filled_by(20, column => column)
}
