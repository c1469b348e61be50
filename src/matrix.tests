import ./plain { Sample, rows_where }

test "the bound is never below the count" (sample: Sample) {
  expect Matrix { rows: sample.rows() }.bound() >= plain.count_draws(sample.rows())
}

test "a claim's count of draws is the plain one" (sample: Sample) {
  if sample.size <= 5 { _ = counted_plainly(Matrix { rows: sample.rows() }) }
}

fn counted_plainly(matrix: Matrix) -> i128 {
  tested claim result == matrix.draws()

  plain.count_draws(matrix.rows)
}

test "the bound is exact when everything is allowed, or there is no choice" {
  expect Matrix { rows: rows_where(max_size, (_, _) => true) }.bound() == max_count
  expect Matrix { rows: rows_where(max_size, (person, task) => task == person) }.bound() == 1
  expect Matrix { rows: rows_where(3, (person, _) => person > 0) }.bound() == 0
}
