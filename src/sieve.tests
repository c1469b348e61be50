import random

// The subsets that have `zeros` factors at zero, all of them in the first `asked_count` rows.
fn plain_sift(
  rows: [Columns],
  empty_factors: Factors,
  asked_count: Size,
  zeros: Size,
) -> List<u16> {
  List.filled_by(1 << columns, subset => u16(subset)).filter(subset => {
    var found = 0
    for row, allowed in rows {
      if empty_factors[row] + (allowed & subset).count_ones() != 0 { continue }
      if row >= asked_count { return false }
      found += 1
    }

    found == zeros
  })
}

fn Subsets.sorted(self) -> List<u16> { @items[..@count].sorted() }

test "it finds just the subsets with no factor at zero, and those with one asked row's" {
  var rng = random.new(each(0..3))
  var rows = List.filled_by(each(16, 23, 32), _ => u32(rng.below(1 << 32)))

  // None of its columns, all of them, and none of a mask's.
  rows[..3].copy_from([0, 0xffff, 0xfe00])

  var factors = [Factor(0); max_size]
  for edit factor in factors { factor = Factor(rng.below(20) - 17) }

  asked_count = rng.below(rows.size) + 1
  expected = plain_sift(rows, factors, 0, 0)
  var nonzero = Subsets(), one_zero = Subsets()
  Sieve(rows).sift(factors, edit nonzero)
  expect nonzero.sorted() == expected

  Sieve(rows, asked_count).sift_for_pairs(factors, edit nonzero, edit one_zero)
  expect nonzero.sorted() == expected
    and one_zero.sorted() == plain_sift(rows, factors, asked_count, 1)
}

test "a list can hold every subset, and then none" {
  sieve = Sieve([0xffff, 0])
  var nonzero = Subsets()
  sieve.sift([1; max_size], edit nonzero)
  expect nonzero.count == 1 << columns
  sieve.sift([0; max_size], edit nonzero)
  expect nonzero.count == 0
}

test "each column is ordered once" (rows: [Columns; 20]) {
  expect order_columns(rows).sorted() == List.filled_by(20, column => column)
}
