import ./matrix { Matrix }
import ./plain { Sample, rows_where }
import ./primes

test "the plain form gives the plain counts" (sample: Sample, pick: u8) {
  rows = Sample { ..sample, size: min(sample.size, max_size) }.rows()
  asked_count = pick % (rows.size + 1)
  plain.expect_remainders(rows, asked_count, primes.all[..1], [
    evaluate(Matrix { rows }.bit_rows(), asked_count),
  ])
}

expect evaluate(Matrix { rows: rows_where(max_size, (_, _) => true) }.bit_rows(), 0).total == 40_320
