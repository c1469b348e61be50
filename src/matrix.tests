import ./plain { Sample, rows_where }

test "the bound is never below the count" (sample: Sample) {
  expect Matrix { rows: sample.rows() }.bound() >= plain.count_draws(sample.rows())
}

test "a claim's counts of draws are the plain ones" (sample: Sample, person: u8, task: u8) {
  if not 1 <= sample.size <= 5 { return }
  _ = counted_plainly(Matrix { rows: sample.rows() }, person % sample.size, task % sample.size)
}

fn counted_plainly(matrix: Matrix, person: Size, task: Size) -> (i128, i128) {
  require person < matrix.rows.size <= 5, task < matrix.rows.size
  tested claim result.0 == matrix.draws() and result.1 == matrix.draws_with(person, task)

  (plain.count_draws(matrix.rows), plain.count_pair_draws(matrix.rows, person, task))
}

test "the bound is exact when everything is allowed, or there is no choice" {
  expect Matrix { rows: rows_where(max_size, (_, _) => true) }.bound() == max_count
  expect Matrix { rows: rows_where(max_size, (person, task) => task == person) }.bound() == 1
  expect Matrix { rows: rows_where(3, (person, _) => person > 0) }.bound() == 0
}
