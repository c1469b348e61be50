import random
import ./matrix { Matrix }
import ./plain { Sample, rows_where }
import ./walk

fn plan_for(rows: List<List<Bool>>) -> Plan {
  plan(Matrix { rows }.bit_rows(), 1 << 24) else panic("the list merges")
}

test "merging gives the plain counts" (sample: Sample, pick: u8) {
  asked_count = pick % (sample.size + 1)
  under = primes.all[..sample.seed % 4]
  plain.expect_remainders(
    sample.rows(),
    asked_count,
    under,
    plan_for(sample.rows()).evaluate(asked_count, under),
  )
}

test "it does so under the spare prime, by itself or after the others" (sample: Sample) {
  rows = sample.rows()
  (asked_count, under) = (sample.size, [primes.spare])
  plain.expect_remainders(rows, asked_count, under, plan_for(rows).evaluate(asked_count, under))

  with_others = primes.all[..sample.seed % 4] + under
  plain.expect_remainders(rows, 0, with_others, plan_for(rows).evaluate(0, with_others))
}

fn expect_same_as_walk(found: Plan) {
  walked = walk.evaluate(found.rows, found.rows.size, primes.all)
  totals = found.evaluate(0, primes.all)
  for k, merged in found.evaluate(found.rows.size, primes.all) {
    prime = primes.all[k]
    expect (totals[k].total - walked[k].total) % prime == 0
    expect (merged.total - walked[k].total) % prime == 0
    for row, allowed in found.rows {
      matrix.each_column(allowed, column => {
        expect (merged.pairs[row][column] - walked[k].pairs[row][column]) % prime == 0
      })
    }
  }
}

test "merging and walking agree on households" {
  expect_same_as_walk(plan_for(plain.households(each(13, 17, 20), each(0..4))))
}

test "they agree on a mix of nearly full and nearly empty rows, in several parts" {
  var rng = random.new(each(0..4))
  rows = rows_where(18, (person, task) => person == task or (rng.below(6) == 0) == (person < 9))
  expect_same_as_walk(Plan { ..plan_for(rows), work: 1 << 24 })
}

test "they agree where a step merges thousands of states into one" {
  // Each row has the last column, so all of them stay open until it's taken.
  var rng = random.new(1)
  rows = Matrix {
    rows: rows_where(16, (person, task) => person >= 5 or task == 15 or rng.below(5) < 2),
  }.bit_rows()

  exceptions = Exceptions(rows)
  steps = merge_steps.plan(exceptions, [0x0fff, 0xf000])
  expect steps.any(step => step.is_crowded)
  expect_same_as_walk(Plan { rows, exceptions, steps, work: 0 })
}

test "the largest group's 32! draws take the largest factors" {
  for k, found in plan_for(rows_where(32, (_, _) => true)).evaluate(32, primes.all) {
    expect (found.total - matrix.max_count) % primes.all[k] == 0
    expect found.pairs.all(
      row => row.all(sum => (sum - matrix.max_count / 32) % primes.all[k] == 0)
    )
  }
}

test "households merge, and a scattered list doesn't" {
  var rng = random.new(1)
  expect plan_for(plain.households(24, each(0..8))).work < 500_000
  expect plan(Matrix { rows: rows_where(24, (_, _) => rng.below(5) < 2) }.bit_rows(), 1 << 20)
    is none
}

// The most updates that reach any one state.
fn most_arrivals(step: Step) -> Int {
  var arrivals = List.filled(step.to.starts[matrix.max_size + 1], 0)
  for c, added in step.choices {
    for size in 0..=step.from.columns_taken {
      first = step.to.starts[size + added.count_ones()]
      for move in step.moves[c / 2][step.from.starts[size]..step.from.starts[size + 1]] {
        arrivals[first + move.next_ranks[c % 2]] += 1
      }
    }
  }

  arrivals.max() else 0
}

// Each of the first columns is in one row of its own, which also has the last column. So each
// subset of those has its own state, until the last column merges them all.
fn funnel(columns: Size) -> Plan {
  rows = Matrix {
    rows: rows_where(columns + 1, (person, task) => task == person or task == columns),
  }.bit_rows()

  exceptions = Exceptions(rows)
  stages = List.filled_by(columns + 1, column => u32(1) << column)
  Plan { rows, exceptions, steps: merge_steps.plan(exceptions, stages), work: 0 }
}

test "a step is called crowded if too many updates reach one state" {
  var rng = random.new(each(0..3))
  found = each(plan_for(plain.households(20, rng.below(1000))), funnel(12 + rng.below(4)))
  for step in found.steps {
    expect step.is_crowded or most_arrivals(step) <= merge_steps.max_arrivals
  }
}

// The updates of a real sweep have mixed signs and sizes, so their sums stay far below the limits.
// Here over 10,000 of them are near the largest, and reach one state.
test "a crowded step is exact if all its updates are large and of one sign, and so are its whole terms" {
  found = funnel(16)
  real = found.steps[16]
  alike = merge_steps.Move { kind: 0, next_ranks: [0, 0] }
  step = Step {
    ..real,
    closing_rows: [],
    moves: real.moves.map(moves => moves.map(_ => alike)),
    is_crowded: true,
  }

  prime = primes.all[2]
  sweep = sweep_for<lanes.width>(8, [prime])
  after = live_count(step.to, 8)
  var rng = random.new(each(0..4))
  values = List.filled_by(live_count(step.from, 8), _ => (1 << 41) - 1 - rng.below(1 << 30))
  rest = (1 << 41) - rng.below(1 << 38)
  var to = List.filled(after, lanes.zeros), factors = List<Factors<lanes.width>>()
  by_choice = found.cross_and_complete<1, forward>(
    step,
    sweep,
    values.map(value => [F64(value); lanes.width]),
    edit to,
    List.filled(after, [F64(rest)]),
    edit factors,
  )

  // The 11,440 subsets of seven take the last column, and those of eight leave it out.
  (with_column, without_column) = (values[..11_440].sum(), values[11_440..].sum())
  expect (with_column - without_column - lanes.to_int(to[0][0])) % prime == 0
  expect (i128(with_column) * rest - lanes.to_int(by_choice[1][0])) % prime == 0
  expect by_choice[1][0].abs() <= F64(11_440.ceil_div(max_run) * ((1 << 41) + (1 << 17)))
}

test "the plain values that complete the terms are reduced, in either direction" {
  found = plan_for(plain.households(17, 1))
  (size, last) = (8, found.steps.size)
  starts = found.layer_starts(size)
  var space = Workspace<1> {
    plain: List.filled(starts[last + 1], [1_987_654_321_987.0]),
    starts,
    latest: found.two_layers<lanes.width>([size]),
  }

  sweep = sweep_for<1>(size, [primes.all[2]])
  if each(true, false) {
    found.sweep_plainly<1, forward>(sweep, 0, last, edit space)
  } else {
    found.sweep_plainly<1, backward>(sweep, last, 0, edit space)
  }

  expect space.plain.all(value => value[0].abs() <= F64((1 << 41) + (1 << 17)))
}

test "a plan whose ranks wouldn't fit in 16 bits is refused" {
  expect funnel(18).steps.size > 18
  expect funnel(19) fails merge_steps.TooManyStates { .. }
}
