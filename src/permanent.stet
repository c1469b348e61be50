// One group's exact counts, put together from their remainders under several primes.
import ./matrix { Columns, Count, Matrix }
import ./primes { Prime }
import ./ryser
import ./sums { Sums }

// `pairs[k][task]` is the number of draws that give the task to the kth person who was asked about.
pub data Counts { total: Count, pairs: List<List<Count>> }

// Counts the valid draws, and all the pairs of the people who are asked about.
pub fn count(matrix: Matrix, asked: [Size]) -> Counts {
  require every person in asked {
    person < matrix.size() and asked.count(other => other == person) == 1
  }

  claim result.pairs.size == asked.size
  claim every counts in result.pairs {
    counts.size == matrix.size() and counts.sum() == result.total
  }

  (total, sums) = add_up(matrix, asked)
  pairs: List<List<Count>> = List.filled_by(asked.size, k => List.filled_by(matrix.size(), task => {
    if not matrix.rows[asked[k]][task] { return 0 }
    Count(primes.recombine(sums.map(under_prime => under_prime.pairs[k][task])))
  }))

  if not adds_up(pairs, total) {
    panic("each person's and each task's counts add up to the total")
  }

  Counts { total, pairs }
}

// Returns the total, and the sums under enough primes for any pair's count.
fn add_up(matrix: Matrix, asked: [Size]) -> (Count, List<Sums>) {
  method = ryser.choose_method(asked_first(matrix.bit_rows(), asked))
  under = primes.enough_for(matrix.bound())

  // The total bounds each pair's count too, and is often a hundredth of the matrix's bound. Where
  // that may spare merging a whole pass, it's worth finding the total first.
  may_spare_a_pass = under.size == 3 and primes.enough_for(matrix.bound() / 128).size < 3
  if method is :merged(_) and may_spare_a_pass and not asked.is_empty() {
    total = rebuild(matrix, remainders_of_total(method.add_up(0, under)))
    return (total, method.add_up(asked.size, primes.enough_for(total)))
  }

  sums = method.add_up(asked.size, under)
  (rebuild(matrix, remainders_of_total(sums)), sums)
}

fn remainders_of_total(sums: [Sums]) -> List<Int> {
  List.filled_by(sums.size, k => sums[k].total.floor_mod(primes.all[k]))
}

fn asked_first(rows: [Columns], asked: [Size]) -> List<Columns> {
  var ordered = asked.map(person => rows[person])
  for person, row in rows {
    if not asked.has(person) { ordered.push(row) }
  }

  ordered
}

// Returns the count, given its remainder under as many primes as it could need.
fn rebuild(matrix: Matrix, remainders: [Int]) -> Count {
  require remainders.size == primes.enough_for(matrix.bound()).size

  // If the remainders are right, so is the count. It never wraps around the primes' product.
  claim if primes.are_remainders_of(remainders, matrix.draws()) { result == matrix.draws() }

  primes.recombine(remainders)
}

// In each draw a person has one task, and a task has one person, though that takes everyone's
// counts to see. The total comes from a sum of its own, so this would catch a slip in either.
fn adds_up(pairs: [List<Count>], total: Count) -> Bool {
  if not pairs.all(counts => counts.sum() == total) { return false }
  if pairs.any(counts => counts.size > pairs.size) { return true }

  task_totals = List.filled_by(pairs.size, task => pairs.map(counts => counts[task]).sum())
  task_totals.all(sum => sum == total)
}
