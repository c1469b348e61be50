import ./plain { Sample, rows_where }

fn count_rows(rows: [List<Bool>], pairs: [Pair]) -> Tally {
  count(Choices { task_count: rows.size, tasks_of: plain.allowed_tasks(rows) }, pairs)
}

fn Tally.pair_counts(self) -> List<Nat> { @findings.map(finding => finding.draws) }

fn pairs_of(person: Size, size: Size) -> List<Pair> {
  List.filled_by(size, task => Pair { person, task })
}

test "the total and each pair's count are the plain ones" (sample: Sample) {
  rows = sample.rows()
  pairs = List.filled_by(rows.size, person => pairs_of(person, rows.size)).flat_map(row => row)
  tally = count_rows(rows, pairs)
  expect "{tally.total}" == "{plain.count_draws(rows)}"
  expect tally.pair_counts().map(count => "{count}")
    == pairs.map(pair => "{plain.count_pair_draws(rows, pair.person, pair.task)}")
}

test "one person's counts add up to a total that no word holds" {
  // Twelve families of eight each draw among themselves, which 14,833 ways do.
  rows = rows_where(96, (person, task) => person % 12 == task % 12 and person != task)
  tally = count_rows(rows, pairs_of(each(0, 50, 95), 96))
  expect tally.total == Nat.from_u64(14_833).pow(12) and tally.group_count == 12
  expect groups.split(Choices { task_count: 96, tasks_of: plain.allowed_tasks(rows) })?.people.parts
      .map(members => members.size)
    == [8; 12]

  var sum = Nat.zero()
  for count in tally.pair_counts() { sum = sum.add(count) }
  expect sum == tally.total
}

test "a pair that's asked about twice is counted twice" {
  pair = Pair { person: 2, task: 0 }
  expect count_rows(rows_where(4, (_, _) => true), [pair, pair]).pair_counts()
    == [Nat.from_u64(6), Nat.from_u64(6)]
}

test "a group that's too large is refused, unless there's no draw at all" {
  expect count_rows(rows_where(33, (_, _) => true), []) fails GroupTooLarge { .. }
  expect count_rows(rows_where(40, (person, _) => person > 0), []).total.is_zero()
}

test "groups of the largest size are counted in a longer list" {
  // Each of the two rings can draw in two ways.
  rows = rows_where(64, (person, task) => task == person or task == (person + 2) % 64)
  expect count_rows(rows, []).total == Nat.from_u64(4)
}

test "a long list is counted if most of its pairs can't be drawn" {
  expect count_rows(rows_where(60, (person, task) => task >= person), []).total == Nat.from_u64(1)
}
