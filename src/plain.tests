// A slow, obvious way to count draws, and lists to try it on. It calls none of the program's code.
import random
import ./primes { Prime }
import ./sums { Sums }

// Counts the ways to give each person a different task that their row allows.
pub fn count_draws(rows: [List<Bool>]) -> i128 {
  // For each set of tasks, the number of ways that the people so far could have taken just those.
  var ways = Map.of_pairs([(u64(0), i128(1))])
  for row in rows {
    var next = Map<u64, i128>()
    for taken, count in ways {
      for task, is_allowed in row {
        bit = u64(1) << task
        if is_allowed and taken & bit == 0 { next.get_or_insert(taken | bit, 0) += count }
      }
    }

    ways = next
  }

  var total: i128 = 0
  for _, count in ways { total += count }
  total
}

// Counts the draws that are left if this person may take no task but this one.
pub fn count_pair_draws(rows: [List<Bool>], person: Int, task: Int) -> i128 {
  var narrowed = copy rows
  for other, edit is_allowed in narrowed[person] { is_allowed = is_allowed and other == task }
  count_draws(narrowed)
}

pub fn rows_where(size: Size, is_allowed: fn(Int, Int) -> Bool) -> List<List<Bool>> {
  List.filled_by(size, person => List.filled_by(size, task => is_allowed(person, task)))
}

pub fn everyone(size: Size) -> List<Size> { List.filled_by(size, person => Size(person)) }

pub fn allowed_tasks(rows: [List<Bool>]) -> List<List<Size>> {
  rows.map(row => List.filled_by(row.size, task => Size(task)).filter(task => row[task]))
}

// A random square list, in which about `tenths` in ten of the pairs are allowed.
pub data Sample { size: Int where 0 <= it <= 9, tenths: Int where 1 <= it <= 10, seed: u32 }

pub fn Sample.rows(self) -> List<List<Bool>> {
  var rng = random.new(@seed)
  rows_where(@size, (_, _) => rng.below(10) < @tenths)
}

// With everyone allowed there are n! draws, and 44 ways for five people not to draw themselves.
expect count_draws(rows_where(5, (_, _) => true)) == 120
expect count_draws(rows_where(5, (person, task) => person != task)) == 44

pub const every_prime: List<Prime> = primes.all + [primes.spare]

// Checks the sums under each prime, for the total and for the first `asked_count` rows' allowed
// pairs.
pub fn expect_remainders(rows: [List<Bool>], asked_count: Size, under: [Prime], found: [Sums]) {
  total = count_draws(rows)
  for k, prime in under { expect (found[k].total - total) % prime == 0 }

  for person, tasks in allowed_tasks(rows[..asked_count]) {
    for task in tasks {
      count = count_pair_draws(rows, person, task)
      for k, prime in under { expect (found[k].pairs[person][task] - count) % prime == 0 }
    }
  }
}

// Households of one to five, who may draw anyone but their own and last year's recipient.
pub fn households(size: Size, seed: Int) -> List<List<Bool>> {
  var rng = random.new(seed)
  var homes = List<Int>()
  var last_year = List.filled_by(size, person => person)
  for home in 0..size { homes.grow_by(rng.below(5) + 1, home) }
  rng.shuffle(edit last_year)
  rows_where(size, (person, task) => homes[person] != homes[task] and task != last_year[person])
}

// Counts the draws where the tasks are of a few kinds, and `rows[person][kind]` allows all of a
// kind or none. `supply` has the number of each kind. This is quick for far more people than the
// above.
pub fn count_draws_by_kind(rows: [List<Bool>], supply: List<Int>) -> i128 {
  var ways = Map.of_pairs([(supply, i128(1))])
  for row in rows {
    var next = Map<List<Int>, i128>()
    for left, count in ways {
      for kind, is_allowed in row {
        if not is_allowed or left[kind] == 0 { continue }

        var fewer = copy left
        fewer[kind] -= 1
        next.get_or_insert(fewer, 0) += count * left[kind]
      }
    }

    ways = next
  }

  ways.values().first() else 0
}

expect count_draws_by_kind([[true, false], [true, true], [true, true]], [2, 1]) == 4
