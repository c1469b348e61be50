import random
import ./matrix { Matrix }
import ./plain { Sample, rows_where }

fn check_sums(rows: List<List<Bool>>, asked: Size) {
  found = add_up(Matrix { rows }.bit_rows(), asked, plain.every_prime)
  plain.expect_remainders(rows, asked, plain.every_prime, found)
}

test "the alternating sum gives the plain counts" (sample: Sample, asked: u8) {
  check_sums(sample.rows(), asked % (sample.size + 1))
}

test "it gives the total at each size" {
  var rng = random.new(1)
  check_sums(rows_where(each(0..=13), (_, _) => rng.below(10) < 8), 0)
}

test "it adds up many steps, and several parts" {
  // People in a row, who may each stay or swap with a neighbor.
  check_sums(rows_where(each(17, 20, 26), (person, task) => (person - task).abs() <= 1), 0)
}

test "each pair's count is right across many steps, and several parts" {
  var rng = random.new(3)
  rows =
    rows_where(each(20, 22), (person, task) => (person - task).abs() <= 2 and rng.below(10) < 9)
  expect plain.count_draws(rows) > 1000
  check_sums(rows, rows.size)
}

// One term, straight from the formula, and perhaps without one row's factor.
fn Walk.plain_term(self, subset: Columns, prime: Prime, without: Int? = none) -> Int {
  var term = if (@rows.size - subset.count_ones()) % 2 == 0 { 1 } else { -1 }
  for row, allowed in @rows {
    if term == 0 { break }
    if row != without {
      term = term * ((allowed & subset).count_ones() + @empty_factors[row]) % prime
    }
  }

  term
}

// A whole sum takes too long at these sizes, so this takes two steps. The first ones through a
// dense matrix have the largest terms that there can be, and fill the bins many times.
test "steps through a large matrix add up the formula's terms" {
  var rng = random.new(2)
  (size, tenths, first) = each((17, 10, 0), (24, 7, 123), (25, 9, 1), (32, 4, 4095), (32, 10, 0))
  rows = Matrix { rows: rows_where(size, (_, _) => rng.below(10) < tenths) }.bit_rows()
  walk = Walk(rows, size)
  prime = primes.all[2]
  found = walk.sum_steps(first, 2, primes.all)[2]

  subsets = List.filled_by(2 << 16, k => walked_subset(first + (k >> 16)) | u32(k & 0xffff))
  total = subsets.sum(subset => walk.plain_term(subset, prime))
  expect (found.total - total) % prime == 0
  expect (Walk { ..walk, asked: 0 }.sum_steps(first, 2, [prime])[0].total - total) % prime == 0

  // A column from each of the bins' fields, and the first and last walked ones.
  for (row, column) in [(0, 1), (size - 1, 6), (9, 15), (size - 4, 16), (6, size - 1)] {
    expected = subsets
      .filter(subset => matrix.has(subset, column))
      .sum(subset => walk.plain_term(subset, prime, without: row))
    expect (found.pairs[row][walk.column_order[column]] - expected) % prime == 0
  }
}
