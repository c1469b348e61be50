// One group's exact counts, put together from their remainders under several primes.
import ./matrix { Count, Matrix }
import ./primes { Prime }
import ./ryser
import ./walk

// Returns the number of valid draws.
pub fn count_draws(matrix: Matrix) -> Count {
  rebuild(matrix, walk.draws_modulo(matrix.bit_rows(), primes.enough_for(matrix.bound())))
}

// Returns the count, given its remainder under as many primes as it could need.
fn rebuild(matrix: Matrix, remainders: [Int]) -> Count {
  require remainders.size == primes.enough_for(matrix.bound()).size

  // If the remainders are right, so is the count. It never wraps around the primes' product.
  tested claim if primes.are_remainders_of(remainders, matrix.draws()) { result == matrix.draws() }

  primes.recombine(remainders)
}

// Returns, for each person and task, the number of draws that pair them. `total` is the number of
// all draws, which makes it the bound on each of these.
pub fn count_pair_draws(matrix: Matrix, total: Count) -> List<List<Count>> {
  claim result.size == matrix.size()
  claim every counts in result { counts.size == matrix.size() and counts.sum() == total }

  remainders = primes.enough_for(total).map(prime => ryser.pair_draws_modulo(matrix, prime))
  pairs: List<List<Count>> = List.filled_by(
    matrix.size(),
    person => List.filled_by(matrix.size(), task => {
      Count(primes.recombine(remainders.map(under_prime => under_prime[person][task])))
    }),
  )

  if not adds_up(pairs, total) {
    panic("each person's and each task's counts add up to the total")
  }

  pairs
}

// In each draw a person has one task, and a task has one person. The total comes from a sum of its
// own, so this would catch a slip in either.
fn adds_up(pairs: [List<Count>], total: Count) -> Bool {
  task_totals = List.filled_by(pairs.size, task => pairs.map(counts => counts[task]).sum())
  pairs.all(counts => counts.sum() == total) and task_totals.all(sum => sum == total)
}
