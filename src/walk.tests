import random
import ./matrix { Matrix }
import ./plain { Sample, rows_where }

fn check_draws(rows: List<List<Bool>>) {
  expected = plain.count_draws(rows)
  expect draws_modulo(Matrix { rows }.bit_rows(), primes.all)
    == primes.all.map(prime => Int(expected % prime))
}

test "the alternating sum gives the plain count" (sample: Sample) { check_draws(sample.rows()) }

test "it does so at each size" {
  var rng = random.new(1)
  check_draws(rows_where(each(0..=13), (_, _) => rng.below(10) < 8))
}

test "it adds up many steps, and several parts" {
  // People in a row, who may each stay or swap with a neighbor.
  check_draws(rows_where(each(17, 20, 26), (person, task) => (person - task).abs() <= 1))
}

// One term, straight from the formula.
fn Walk.plain_term(self, subset: Columns, prime: Prime) -> Int {
  var term = if (@rows.size - subset.count_ones()) % 2 == 0 { 1 } else { -1 }
  for row, allowed in @rows {
    term = term * ((allowed & subset).count_ones() + @empty_factors[row]) % prime
  }

  term
}

// A whole sum takes too long at these sizes, so this takes two steps. The first ones through a
// dense matrix have the largest factors that there can be.
test "steps through a large matrix add up the formula's terms" {
  var rng = random.new(2)
  (size, tenths, first) = each((17, 10, 0), (24, 7, 123), (25, 9, 1), (32, 4, 4095), (32, 10, 0))
  walk = Walk(Matrix { rows: rows_where(size, (_, _) => rng.below(10) < tenths) }.bit_rows())
  prime = primes.all[2]

  var expected = 0
  for step in first..first + 2 {
    for sieved in 0..u32(1) << sieve.columns {
      expected += walk.plain_term(walked_subset(step) | sieved, prime)
    }
  }

  expect (walk.sum_steps(first, 2, [prime])[0] - expected) % prime == 0
}
