import random
import ./matrix { Matrix }
import ./plain { Sample, rows_where }
import ./walk

fn plan_for(rows: List<List<Bool>>) -> Plan {
  plan(Matrix { rows }.bit_rows(), 1 << 24) else panic("the list merges")
}

test "merging gives the plain counts" (sample: Sample, wanted: u8) {
  asked = wanted % (sample.size + 1)
  under = primes.all[..sample.seed % 4]
  plain.expect_remainders(sample.rows(), asked, under, plan_for(sample.rows()).add_up(asked, under))
}

test "it does so under the spare prime, by itself or after the others" (sample: Sample) {
  rows = sample.rows()
  (asked, under) = (sample.size, [primes.spare])
  plain.expect_remainders(rows, asked, under, plan_for(rows).add_up(asked, under))

  with_others = primes.all[..sample.seed % 4] + under
  plain.expect_remainders(rows, 0, with_others, plan_for(rows).add_up(0, with_others))
}

fn expect_same_as_walk(found: Plan) {
  walked = walk.add_up(found.rows, found.rows.size, primes.all)
  totals = found.add_up(0, primes.all)
  for k, merged in found.add_up(found.rows.size, primes.all) {
    prime = primes.all[k]
    expect (totals[k].total - walked[k].total) % prime == 0
    expect (merged.total - walked[k].total) % prime == 0
    for row, allowed in found.rows {
      matrix.each_column(allowed, column => {
        expect (merged.pairs[row][column] - walked[k].pairs[row][column]) % prime == 0
      })
    }
  }
}

test "merging and walking agree on households" {
  expect_same_as_walk(plan_for(plain.households(each(13, 17, 20), each(0..4))))
}

test "they agree on a mix of nearly full and nearly empty rows, in several parts" {
  var rng = random.new(each(0..4))
  rows = rows_where(18, (person, task) => person == task or (rng.below(6) == 0) == (person < 9))
  expect_same_as_walk(Plan { ..plan_for(rows), work: 1 << 24 })
}

test "they agree where a step merges thousands of states into one" {
  // Each row has the last column, so all of them stay open until it's taken.
  var rng = random.new(1)
  rows = Matrix {
    rows: rows_where(16, (person, task) => person >= 5 or task == 15 or rng.below(5) < 2),
  }.bit_rows()

  exceptions = Exceptions(rows)
  steps = merge_steps.plan(exceptions, [0x0fff, 0xf000])
  expect steps.any(step => step.is_crowded)
  expect_same_as_walk(Plan { rows, exceptions, steps, work: 0 })
}

test "the largest group's 32! draws take the largest factors" {
  for k, found in plan_for(rows_where(32, (_, _) => true)).add_up(32, primes.all) {
    expect (found.total - matrix.max_count) % primes.all[k] == 0
    expect found.pairs.all(
      row => row.all(sum => (sum - matrix.max_count / 32) % primes.all[k] == 0)
    )
  }
}

test "households merge, and a scattered list doesn't" {
  var rng = random.new(1)
  expect plan_for(plain.households(24, each(0..8))).work < 500_000
  expect plan(Matrix { rows: rows_where(24, (_, _) => rng.below(5) < 2) }.bit_rows(), 1 << 20)
    is none
}
