// One group's exact counts, put together from their remainders under several primes.
import ./matrix { Count, Matrix, the_total_bounds_each_pair }
import ./primes
import ./ryser
import ./sums { Sums }

// `pairs[k][task]` is the number of draws that give the task to the kth person who was asked about.
pub data Counts { total: Count, pairs: List<List<Count>> }

// Counts the valid draws, and all the pairs of the people who are asked about.
pub fn count(matrix: Matrix, asked: [Size]) -> Counts {
  require every person in asked {
    person < matrix.size() and asked.count(other => other == person) == 1
  }

  claim result.pairs.size == asked.size
  claim every counts in result.pairs {
    counts.size == matrix.size() and counts.sum() == result.total
  }

  // If the remainders are right, so are the counts. None wraps around the primes' product.
  claim if ryser.sums_were_right() {
    result.total == matrix.draws() and every row, person in asked {
      every task in 0..matrix.size() { result.pairs[row][task] == matrix.draws_with(person, task) }
    }
  }

  if asked.is_empty() { return Counts { total: count_total(matrix), pairs: [] } }

  (total, sums) = add_up(matrix, asked)
  pairs = List.filled_by(asked.size, row => {
    List.filled_by(matrix.size(), task => rebuild_pair(matrix, asked, row, task, sums))
  })

  if not adds_up(pairs, total) {
    panic("each person's and each task's counts add up to the total")
  }

  Counts { total, pairs }
}

// With no pairs to add up to it, a total is checked by one more remainder. Floats that had lost a
// bit would do so differently under each prime, and pass about once in 2^42 times.
fn count_total(matrix: Matrix) -> Count {
  claim if ryser.sums_were_right() { result == matrix.draws() }
  claim any ryser.Counter.add_up(_, _, summed_under) returned found {
    summed_under.last() == primes.spare
      and found.last() is some(spare)
      and (result - spare.total) % primes.spare == 0
  }

  var sums = ryser.Counter(matrix, []).add_up(0, primes.enough_for(matrix.bound()) + [primes.spare])
  spare = sums.pop() else panic("there's a sum for each prime")
  total = rebuild_total(matrix, [], sums)
  if not primes.spare_confirms(spare.total, total) { panic("the spare prime confirms the total") }
  total
}

// Whether these sums are right, and are under enough primes to tell any two possible counts apart.
spec fn settle_counts(sums: [Sums], matrix: Matrix, asked: [Size]) -> Bool {
  sums.size <= primes.all.size
    and ryser.are_right(sums, matrix, asked, primes.all[..sums.size])
    and matrix.draws() < primes.product(primes.all[..sums.size])
}

// Returns the total, and the sums under enough primes for any pair's count.
fn add_up(matrix: Matrix, asked: [Size]) -> (Count, List<Sums>) {
  claim if ryser.sums_were_right() {
    result.0 == matrix.draws() and settle_counts(result.1, matrix, asked)
  }

  counter = ryser.Counter(matrix, asked)
  under = primes.enough_for(matrix.bound())

  // The total bounds each pair's count too, and is often a hundredth of the matrix's bound. Where
  // that may spare merging a whole pass, it's worth finding the total first.
  may_spare_a_pass = under.size == 3 and primes.enough_for(matrix.bound() / 128).size < 3
  if counter.method is :merged(_) and may_spare_a_pass {
    total = rebuild_total(matrix, [], counter.add_up(0, under))
    return (total, counter.add_up(asked.size, primes.enough_for(total)))
  }

  sums = counter.add_up(asked.size, under)
  (rebuild_total(matrix, asked, sums), sums)
}

fn rebuild_total(matrix: Matrix, asked: [Size], sums: [Sums]) -> Count {
  claim if settle_counts(sums, matrix, asked) { result == matrix.draws() }

  remainders = sums.map(under_prime => under_prime.total)
  prove if settle_counts(sums, matrix, asked) {
    primes.recombine(remainders) == matrix.draws()
  } by {
    primes.comes_back(remainders, matrix.draws())
  }

  primes.recombine(remainders)
}

fn rebuild_pair(matrix: Matrix, asked: [Size], row: Size, task: Size, sums: [Sums]) -> Count {
  require row < asked.size, asked[row] < matrix.size(), task < matrix.size()
  claim if settle_counts(sums, matrix, asked) { result == matrix.draws_with(asked[row], task) }

  if not matrix.rows[asked[row]][task] { return 0 }

  remainders = sums.map(under_prime => under_prime.pairs[row][task])
  prove if settle_counts(sums, matrix, asked) {
    primes.recombine(remainders) == matrix.draws_with(asked[row], task)
  } by {
    the_total_bounds_each_pair(matrix, asked[row])
    prove matrix.numbers()[task] == task
    primes.comes_back(remainders, matrix.draws_with(asked[row], task))
  }

  primes.recombine(remainders)
}

// In each draw a person has one task, and a task has one person, though that takes everyone's
// counts to see. The total comes from a sum of its own, so this would catch a slip in either.
fn adds_up(pairs: [List<Count>], total: Count) -> Bool {
  if not pairs.all(counts => counts.sum() == total) { return false }
  if pairs.any(counts => counts.size > pairs.size) { return true }

  task_totals = List.filled_by(pairs.size, task => pairs.map(counts => counts[task]).sum())
  task_totals.all(sum => sum == total)
}
