import ./plain { Sample, rows_where }

test "the total and each pair's count are the plain ones" (sample: Sample) {
  rows = sample.rows()
  counted = count(Matrix { rows }, rows.size)
  expect counted.total == plain.count_draws(rows)

  for person, counts in counted.pairs {
    for task, draws in counts { expect draws == plain.count_pair_draws(rows, person, task) }
  }
}

test "counts that need two primes are rebuilt" {
  // The derangements of 17, of which each pair is in one 16th.
  matrix = Matrix { rows: rows_where(17, (person, task) => person != task) }
  counted = count(matrix, 17)
  expect counted.total == 130_850_092_279_664

  for person, counts in counted.pairs {
    for task, draws in counts {
      expect draws == if person == task { 0 } else { 8_178_130_767_479 }
    }
  }
}

test "the largest count is rebuilt from three primes" {
  everything = Matrix { rows: rows_where(matrix.max_size, (_, _) => true) }
  remainders = primes.all.map(prime => Int(matrix.max_count % prime))
  expect rebuild(everything, remainders) == matrix.max_count
}

test "the check rejects counts that are off for a person, or for a task" {
  expect adds_up([[1, 2], [2, 1]], 3)
  expect not adds_up([[1, 1], [2, 2]], 3)
  expect not adds_up([[1, 2], [1, 2]], 3)
}
