// One group's exact counts, put together from their remainders under several primes.
import ./matrix { Count, Matrix }
import ./primes { Prime }
import ./walk

// `pairs[person][task]` is the number of draws that pair them.
pub data Counts { total: Count, pairs: List<List<Count>> }

// Counts the valid draws, and the pairs of the first `asked` people.
pub fn count(matrix: Matrix, asked: Size) -> Counts {
  require asked <= matrix.size()
  tested claim result.pairs.size == asked
  tested claim every counts in result.pairs {
    counts.size == matrix.size() and counts.sum() == result.total
  }

  under = primes.enough_for(matrix.bound())
  sums = walk.add_up(matrix.bit_rows(), asked, under)
  total = rebuild(matrix, List.filled_by(under.size, k => sums[k].total.floor_mod(under[k])))
  pairs: List<List<Count>> = List.filled_by(asked, person => List.filled_by(matrix.size(), task => {
    if not matrix.rows[person][task] { return 0 }
    Count(primes.recombine(sums.map(under_prime => under_prime.pairs[person][task])))
  }))

  if not adds_up(pairs, total) {
    panic("each person's and each task's counts add up to the total")
  }

  Counts { total, pairs }
}

// Returns the count, given its remainder under as many primes as it could need.
fn rebuild(matrix: Matrix, remainders: [Int]) -> Count {
  require remainders.size == primes.enough_for(matrix.bound()).size

  // If the remainders are right, so is the count. It never wraps around the primes' product.
  tested claim if primes.are_remainders_of(remainders, matrix.draws()) { result == matrix.draws() }

  primes.recombine(remainders)
}

// In each draw a person has one task, and a task has one person. The total comes from a sum of its
// own, so this would catch a slip in either.
fn adds_up(pairs: [List<Count>], total: Count) -> Bool {
  task_totals = List.filled_by(pairs.size, task => pairs.map(counts => counts[task]).sum())
  pairs.all(counts => counts.sum() == total) and task_totals.all(sum => sum == total)
}
