// One group's exact counts, put together from their remainders under several primes.
import ./matrix { Count, Matrix, Pair, the_total_bounds_each_pair }
import ./primes
import ./ryser
import ./sums { Sums }

// `pairs` has the number of draws that have each of the pairs that were asked about.
pub data Counts { total: Count, pairs: List<Count> }

pub spec fn Counts.are_exact(self, matrix: Matrix, wanted: [Pair]) -> Bool {
  @total == matrix.draws()
    and @pairs.size == wanted.size
    and every k, pair in wanted { @pairs[k] == matrix.draws_with(pair.person, pair.task) }
}

// Counts the valid draws, and those that have each of the pairs.
pub fn count(matrix: Matrix, wanted: [Pair]) -> Counts {
  require every pair in wanted { pair.person < matrix.size() and pair.task < matrix.size() }

  // If the remainders are right, so are the counts. None wraps around the primes' product.
  claim if ryser.sums_were_right() { result.are_exact(matrix, wanted) }

  // Whatever the remainders come to, the total is summed under enough primes for the bound. With no
  // pairs to add up to it, the spare prime has to confirm it too.
  claim any ryser.Counter.evaluate(_, _, summed_under) returned found {
    if wanted.is_empty() {
      is_confirmed_total(result.total, matrix, summed_under, found)
    } else {
      primes.product(summed_under) > matrix.bound()
    }
  }

  // No pair's count is given out until its task's counts have been added up too.
  claim wanted.is_empty()
    or (any tasks_add_up(checked) returned true {
      checked.rows.size == matrix.size() and checked.total == result.total
    })
    or recount_agrees(result, wanted, _, _) returned true

  if wanted.is_empty() { return Counts { total: count_total(matrix), pairs: [] } }

  // A task's counts take everyone's. If a walk is asked for few pairs, a recount from the tasks'
  // side is far quicker. It isn't for a list that merges, whose tasks' side may not.
  wanted_people = Set.of(wanted.map(pair => pair.person)).keys()
  wanted_tasks = Set.of(wanted.map(pair => pair.task)).keys()
  counter = ryser.Counter(matrix, wanted_people)
  needs_recount =
    counter.method is :walked(_) and 2 * (wanted_people.size + wanted_tasks.size) <= matrix.size()
  asked_count = if needs_recount { wanted_people.size } else { matrix.size() }
  asked_people = counter.order[..asked_count]

  table = count_people(matrix, counter, asked_count)
  counts = Counts {
    total: table.total,
    pairs: wanted.map(pair => {
      row = asked_people.find(pair.person) else panic("each pair's person was counted")
      table.rows[row][pair.task]
    }),
  }

  is_confirmed = if needs_recount {
    recount_agrees(counts, wanted, wanted_tasks, recount(matrix, wanted_tasks))
  } else {
    tasks_add_up(table)
  }

  if not is_confirmed { panic("each task's counts add up to the total") }
  counts
}

// `rows[k][task]` is the number of draws that give the task to the kth person who was counted.
type Table { total: Count, rows: List<List<Count>> }

// Counts all the pairs of the first `asked_count` people in the counter's order.
fn count_people(matrix: Matrix, counter: ryser.Counter, asked_count: Size) -> Table {
  require asked_count <= counter.order.size
  proved require counter.matrix == matrix
  claim result.rows.size == asked_count
  claim every counts in result.rows {
    counts.size == matrix.size() and counts.sum() == result.total
  }

  claim if ryser.sums_were_right() {
    result.total == matrix.draws() and every row, person in counter.order[..asked_count] {
      every task in 0..matrix.size() { result.rows[row][task] == matrix.draws_with(person, task) }
    }
  }

  asked_people = counter.order[..asked_count]
  (total, sums) = evaluate_for_pairs(matrix, counter, asked_count)
  rows = List.filled_by(asked_count, row => {
    List.filled_by(matrix.size(), task => rebuild_pair(matrix, asked_people, row, task, sums))
  })

  table = Table { total, rows }
  if not people_add_up(table) { panic("each person's counts add up to the total") }
  table
}

// With no pairs to add up to it, a total is checked by one more remainder. Floats that had lost a
// bit would do so differently under each prime, and pass about once in 2^42 times.
fn count_total(matrix: Matrix) -> Count {
  claim if ryser.sums_were_right() { result == matrix.draws() }
  claim any ryser.Counter.evaluate(_, _, summed_under) returned found {
    is_confirmed_total(result, matrix, summed_under, found)
  }

  var sums =
    ryser.Counter(matrix, []).evaluate(0, primes.enough_for(matrix.bound()) + [primes.spare])
  spare = sums.pop() else panic("there's a sum for each prime")
  total = rebuild_total(matrix, [], sums)
  if not primes.spare_confirms(spare.total, total) { panic("the spare prime confirms the total") }
  total
}

// Whether these are sums under enough primes for the bound, and then one under the spare prime that
// agrees with the total.
spec fn is_confirmed_total(
  total: Count,
  matrix: Matrix,
  under: [primes.Prime],
  sums: [Sums],
) -> Bool {
  under.last() == primes.spare
    and primes.product(under[..under.size - 1]) > matrix.bound()
    and sums.last() is some(spare)
    and (total - spare.total) % primes.spare == 0
}

// Whether these sums are right, and are under enough primes to tell any two possible counts apart.
spec fn settle_counts(sums: [Sums], matrix: Matrix, asked_people: [Size]) -> Bool {
  sums.size <= primes.all.size
    and ryser.are_right(sums, matrix, asked_people, primes.all[..sums.size])
    and matrix.draws() < primes.product(primes.all[..sums.size])
}

// Returns the total, and the sums under enough primes for any pair's count. Whatever the sums come
// to, the total's primes exceed the bound.
fn evaluate_for_pairs(
  matrix: Matrix,
  counter: ryser.Counter,
  asked_count: Size,
) -> (Count, List<Sums>) {
  require asked_count <= counter.order.size
  proved require counter.matrix == matrix
  claim if ryser.sums_were_right() {
    result.0 == matrix.draws() and settle_counts(result.1, matrix, counter.order[..asked_count])
  }

  claim any ryser.Counter.evaluate(_, _, summed_under) returned _ {
    primes.product(summed_under) > matrix.bound()
  }

  under = primes.enough_for(matrix.bound())

  // The total bounds each pair's count too, and is often a hundredth of the matrix's bound. Where
  // that may spare merging a whole pass, it's worth finding the total first.
  may_spare_a_pass = under.size == 3 and primes.enough_for(matrix.bound() / 128).size < 3
  if counter.method is :merged(_) and may_spare_a_pass {
    total = rebuild_total(matrix, [], counter.evaluate(0, under))
    return (total, counter.evaluate(asked_count, primes.enough_for(total)))
  }

  sums = counter.evaluate(asked_count, under)
  (rebuild_total(matrix, counter.order[..asked_count], sums), sums)
}

fn rebuild_total(matrix: Matrix, asked_people: [Size], sums: [Sums]) -> Count {
  claim if settle_counts(sums, matrix, asked_people) { result == matrix.draws() }

  remainders = sums.map(under_prime => under_prime.total)
  prove if settle_counts(sums, matrix, asked_people) {
    primes.recombine(remainders) == matrix.draws()
  } by {
    primes.comes_back(remainders, matrix.draws())
  }

  primes.recombine(remainders)
}

fn rebuild_pair(
  matrix: Matrix,
  asked_people: [Size],
  row: Size,
  task: Size,
  sums: [Sums],
) -> Count {
  require row < asked_people.size, asked_people[row] < matrix.size(), task < matrix.size()
  claim if settle_counts(sums, matrix, asked_people) {
    result == matrix.draws_with(asked_people[row], task)
  }

  if not matrix.rows[asked_people[row]][task] { return 0 }

  remainders = sums.map(under_prime => under_prime.pairs[row][task])
  prove if settle_counts(sums, matrix, asked_people) {
    primes.recombine(remainders) == matrix.draws_with(asked_people[row], task)
  } by {
    the_total_bounds_each_pair(matrix, asked_people[row])
    primes.comes_back(remainders, matrix.draws_with(asked_people[row], task))
  }

  primes.recombine(remainders)
}

// In each draw a person has one task. The total comes from a sum of its own, so this would catch a
// slip in either.
fn people_add_up(table: Table) -> Bool { table.rows.all(counts => counts.sum() == table.total) }

// In each draw a task has one person. This takes a table of everyone's counts.
fn tasks_add_up(table: Table) -> Bool {
  every task in 0..table.rows.size { table.rows.map(counts => counts[task]).sum() == table.total }
}

// Counts again under the spare prime, with these tasks choosing the people. `pairs[k][person]` is
// then the count of the person with the kth task.
fn recount(matrix: Matrix, tasks: [Size]) -> Sums {
  var found = ryser.Counter(matrix.transposed(), tasks).evaluate(tasks.size, [primes.spare])[0]
  for k, task in tasks {
    for person, edit sum in found.pairs[k] {
      sum = if person < matrix.size() and matrix.rows[person][task] {
        sum % primes.spare
      } else {
        0
      }
    }
  }

  found
}

// A recount has to give the same total, the same count for each pair, and counts for each of its
// tasks that add up to the total.
fn recount_agrees(counts: Counts, wanted: [Pair], tasks: [Size], again: Sums) -> Bool {
  primes.spare_confirms(again.total, counts.total)
    and again.pairs.all(sums => primes.spare_confirms(sums.sum(), counts.total))
    and every k, pair in wanted {
      tasks.find(pair.task) is some(row)
        and primes.spare_confirms(again.pairs[row][pair.person], counts.pairs[k])
    }
}
