import random
import ./plain { Sample, rows_where }

// One term, straight from the formula. `negative` has a bit for each column whose sign is minus.
fn plain_term(rows: [List<Bool>], negative: Int, prime: Prime) -> i128 {
  var term: i128 = if negative.count_ones() % 2 == 0 { 1 } else { -1 }
  for row in rows {
    var sum = 0
    for column, is_allowed in row {
      if is_allowed {
        sum += if (negative >> column) & 1 == 0 { 1 } else { -1 }
      }
    }

    term = term * sum % prime
  }

  term
}

fn check_pair_draws(rows: List<List<Bool>>, prime: Prime) {
  expected = List.filled_by(rows.size, person => List.filled_by(rows.size, task => {
    Int(plain.count_pair_draws(rows, person, task) % prime)
  }))

  expect pair_draws_modulo(Matrix { rows }, prime) == expected
}

test "each pair's sum gives its plain count" (sample: Sample) {
  check_pair_draws(sample.rows(), primes.all[sample.seed % 3])
}

test "each pair's count is right across several walks" {
  var rng = random.new(3)
  rows = rows_where(20, (person, task) => (person - task).abs() <= 2 and rng.below(10) < 9)
  expect plain.count_draws(rows) > 1000
  check_pair_draws(rows, primes.all[1])
}

test "a walk through a large matrix adds up the formula's terms for a pair" {
  var rng = random.new(4)
  (size, tenths, walk) = each((16, 9, 5), (17, 10, 0), (24, 7, 1234), (25, 9, 1), (32, 10, 0))
  rows = rows_where(size, (_, _) => rng.below(10) < tenths)
  layout = Layout { ..Layout(Matrix { rows }), walked_columns: 9 }
  prime = primes.all[2]
  sums = layout.sums_of_pair_terms(walk, Modulus(prime))

  // A lane's column, the first and last walked ones, a walk's column and the one that stays.
  for (row, column) in [(0, 1), (size - 1, 3), (9, 11), (size - 4, 12), (6, size - 1)] {
    var narrowed = copy rows, expected: i128 = 0
    narrowed[row] = List.filled_by(size, other => other == column)
    for negative in walk << 12..(walk + 1) << 12 {
      expected += plain_term(narrowed, negative, prime)
    }

    expect (sums[row][column] - expected) % prime == 0
  }
}
