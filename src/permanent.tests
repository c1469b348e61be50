import random
import ./plain { Sample, everyone, rows_where }
import ./walk

fn table_for(matrix: Matrix, asked_people: [Size]) -> Table {
  count_people(matrix, ryser.Counter(matrix, asked_people), asked_people.size)
}

test "the total and each asked person's counts are the plain ones" (sample: Sample, left_out: u8) {
  rows = sample.rows()
  asked_people = everyone(rows.size).reversed().filter(person => not matrix.has(left_out, person))
  counted = table_for(Matrix { rows }, asked_people)
  expect counted.total == plain.count_draws(rows)
  expect counted.rows == asked_people.map(person => {
    List.filled_by(rows.size, task => Count(plain.count_pair_draws(rows, person, task)))
  })
}

test "any pairs get the plain counts, however few or many" (sample: Sample, picks: List<(u8, u8)>) {
  rows = sample.rows()
  if rows.is_empty() { return }

  pairs = picks.map(((person, task)) => Pair { person: person % rows.size, task: task % rows.size })
  wanted = pairs.first_items(each(0, 1, 2, 12))
  expect count(Matrix { rows }, wanted) == Counts {
    total: plain.count_draws(rows),
    pairs: wanted.map(pair => Count(plain.count_pair_draws(rows, pair.person, pair.task))),
  }
}

test "counts that need two primes are rebuilt" {
  // The derangements of 17, of which each pair is in one 16th.
  matrix = Matrix { rows: rows_where(17, (person, task) => person != task) }
  counted = table_for(matrix, everyone(17))
  expect counted.total == 130_850_092_279_664

  for person, counts in counted.rows {
    for task, draws in counts {
      expect draws == if person == task { 0 } else { 8_178_130_767_479 }
    }
  }
}

test "the largest count is rebuilt from three primes" {
  everything = Matrix { rows: rows_where(matrix.max_size, (_, _) => true) }
  sums = primes.all.map(prime => Sums { total: Int(matrix.max_count % prime), pairs: [] })
  expect rebuild_total(everything, [], sums) == matrix.max_count
}

test "the checks reject counts that are off for a person, or for a task" {
  expect people_add_up(Table { total: 3, rows: [[1, 2], [2, 1]] })
  expect not people_add_up(Table { total: 3, rows: [[1, 1], [2, 2]] })
  expect people_add_up(Table { total: 3, rows: [[1, 2]] })
  expect not people_add_up(Table { total: 3, rows: [[2, 2]] })
  expect tasks_add_up(Table { total: 3, rows: [[1, 2], [2, 1]] })
  expect not tasks_add_up(Table { total: 3, rows: [[1, 2], [1, 2]] })
}

test "a recount rejects a wrong total, draws that moved between pairs, and a task that's off" {
  matrix = Matrix { rows: plain.households(each(12, 20), 2) }
  tasks = plain.allowed_tasks(matrix.rows)[0].first_items(2)
  wanted = tasks.map(task => Pair { person: 0, task })
  right = count(matrix, wanted)
  again = recount(matrix, tasks)
  expect recount_agrees(right, wanted, tasks, again)
  expect not recount_agrees(right, wanted, tasks, Sums { ..again, total: again.total + 1 })

  // The person's counts would still add up.
  moved = Counts { ..right, pairs: [right.pairs[0] + 1, right.pairs[1] - 1] }
  expect not recount_agrees(moved, wanted, tasks, again)

  var off = copy again
  off.pairs[1][5] += 1
  expect not recount_agrees(right, wanted, tasks, off)
}

test "pairs take as many primes as the total needs, if that's found first" {
  // Both have bounds that need three primes. The derangements do too, but not the households.
  rows = each(
    rows_where(26, (person, task) => person != task),
    rows_where(26, (person, task) => person / 5 != task / 5),
  )
  (total, sums) = evaluate_for_pairs(Matrix { rows }, ryser.Counter(Matrix { rows }, [0]), 1)
  expect primes.enough_for(Matrix { rows }.bound()).size == 3
  expect sums.size == if rows[0][1] { 3 } else { 2 }
  expect table_for(Matrix { rows }, [0]).rows[0].sum() == total
}

test "gift exchanges that are too large for the small walk get the plain counts" (
  extra: u8,
  seed: u32,
  has_households: Bool,
) {
  size = 9 + Int(extra) % 4
  var rng = random.new(seed)
  rows = if has_households {
    plain.households(size, seed)
  } else {
    rows_where(size, (person, task) => person != task and rng.below(2) == 0)
  }

  person = rng.below(size)
  counted = count(Matrix { rows }, everyone(size).map(task => Pair { person, task }))
  expect counted.total == plain.count_draws(rows)
  for task, draws in counted.pairs { expect draws == plain.count_pair_draws(rows, person, task) }
}

test "a few pairs of a list that's walked get the plain counts, and pass their recount" {
  var rng = random.new(each(0..3))
  rows = rows_where(14, (_, _) => rng.below(2) == 0)
  expect ryser.Counter(Matrix { rows }, []).method is :walked(_)

  wanted = [(13, 2), (4, 2), (13, 9), (4, 2)].map(((person, task)) => Pair { person, task })
  expect count(Matrix { rows }, wanted).pairs
    == wanted.map(pair => Count(plain.count_pair_draws(rows, pair.person, pair.task)))
}

type LargeSize = Int where 13 <= it <= 24

test "up to two dozen people get the plain counts, if their tasks are of a few kinds" (
  size: LargeSize,
  seed: u32,
  is_transposed: Bool,
) {
  var rng = random.new(seed)
  tenths = 6 + rng.below(4)
  kinds = List.filled_by(size, _ => min(rng.below(5), rng.below(5)))
  by_kind = List.filled_by(size, _ => List.filled_by(5, _ => rng.below(10) < tenths))
  (person, task) = (rng.below(size), rng.below(size))

  var supply = List.filled_by(5, kind => Int(kinds.count(other => other == kind)))
  total = plain.count_draws_by_kind(by_kind, supply)
  supply[kinds[task]] -= 1
  others = plain.count_draws_by_kind(by_kind[..person] + by_kind[person + 1..], supply)

  var square = Matrix { rows: rows_where(size, (row, column) => by_kind[row][kinds[column]]) }
  var wanted: List<Pair> = [Pair { person, task }]
  if is_transposed {
    (square, wanted) = (square.transposed(), [Pair { person: task, task: person }])
  }

  if rng.below(2) == 0 {
    wanted += everyone(size).map(other => Pair { person: other, task: other })
  }

  counted = count(square, wanted)
  expect count(square, []).total == total and counted.total == total
  expect counted.pairs[0] == if by_kind[person][kinds[task]] { others } else { 0 }

  // Such lists nearly always merge, so this one is walked too, with the pair's row first.
  var rows = square.bit_rows()
  rows.swap(0, wanted[0].person)
  for k, walked in walk.evaluate(rows, 1, primes.all) {
    expect (walked.total - total) % primes.all[k] == 0
    if by_kind[person][kinds[task]] {
      expect (walked.pairs[0][wanted[0].task] - others) % primes.all[k] == 0
    }
  }

  expect (walk.evaluate(rows, 0, [primes.spare])[0].total - total) % primes.spare == 0
}
