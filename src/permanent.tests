import random
import ./plain { Sample, everyone, rows_where }

test "the total and each asked person's counts are the plain ones" (sample: Sample, left_out: u8) {
  rows = sample.rows()
  asked = everyone(rows.size).reversed().filter(person => not matrix.has(left_out, person))
  counted = count(Matrix { rows }, asked)
  expect counted.total == plain.count_draws(rows)
  expect counted.pairs == asked.map(person => {
    List.filled_by(rows.size, task => Count(plain.count_pair_draws(rows, person, task)))
  })
}

test "counts that need two primes are rebuilt" {
  // The derangements of 17, of which each pair is in one 16th.
  matrix = Matrix { rows: rows_where(17, (person, task) => person != task) }
  counted = count(matrix, everyone(17))
  expect counted.total == 130_850_092_279_664

  for person, counts in counted.pairs {
    for task, draws in counts {
      expect draws == if person == task { 0 } else { 8_178_130_767_479 }
    }
  }
}

test "the largest count is rebuilt from three primes" {
  everything = Matrix { rows: rows_where(matrix.max_size, (_, _) => true) }
  sums = primes.all.map(prime => Sums { total: Int(matrix.max_count % prime), pairs: [] })
  expect rebuild_total(everything, [], sums) == matrix.max_count
}

test "the check rejects counts that are off for a person, or for a task" {
  expect adds_up([[1, 2], [2, 1]], 3)
  expect not adds_up([[1, 1], [2, 2]], 3)
  expect not adds_up([[1, 2], [1, 2]], 3)
  expect adds_up([[1, 2]], 3) and not adds_up([[2, 2]], 3)
}

test "pairs take as many primes as the total needs, if that's found first" {
  // Both have bounds that need three primes. The derangements do too, but not the households.
  rows = each(
    rows_where(26, (person, task) => person != task),
    rows_where(26, (person, task) => person / 5 != task / 5),
  )
  (total, sums) = add_up(Matrix { rows }, [0])
  expect primes.enough_for(Matrix { rows }.bound()).size == 3
  expect sums.size == if rows[0][1] { 3 } else { 2 }
  expect count(Matrix { rows }, [0]).pairs[0].sum() == total
}

test "gift exchanges that are too large for the small walk get the plain counts" (
  extra: u8,
  seed: u32,
  has_households: Bool,
) {
  size = 9 + Int(extra) % 4
  var rng = random.new(seed)
  rows = if has_households {
    plain.households(size, seed)
  } else {
    rows_where(size, (person, task) => person != task and rng.below(2) == 0)
  }

  person = rng.below(size)
  counted = count(Matrix { rows }, [person])
  expect counted.total == plain.count_draws(rows)
  for task, draws in counted.pairs[0] { expect draws == plain.count_pair_draws(rows, person, task) }
}
