// Ryser's alternating sum for the permanent, under several primes.
//
// The sum has a term for each subset of the columns: the product of a factor for each row, which
// grows with the number of its columns in the subset. Working out all 2^n terms suits only
// a small group (small_walk.stet), and there are two ways to do less:
// - If rows allow nearly all the columns, or very few, most subsets can be merged (merge.stet).
// - Otherwise nearly all the terms can be made zero, and skipped (walk.stet).
import ./matrix { Columns, Matrix }
import ./merge
import ./primes { Prime }
import ./small_walk
import ./sums { Sums }
import ./walk
import ./ways

// A matrix that's ready to be summed.
pub type Counter {
  pub readonly matrix: ProofOnly<Matrix>,
  pub readonly order: List<Size>,  // The people. Pairs can be counted for any number of the first.
  pub readonly method: Method,
}

pub type Method = small(rows: List<Columns>) | merged(merge.Plan) | walked(rows: List<Columns>)

pub fn Counter.new(matrix: Matrix, first: [Size]) -> Counter {
  require every person in first { first.count(other => other == person) == 1 }
  claim result.matrix == matrix

  var order = copy first
  for person in 0..matrix.size() {
    if not first.has(person) { order.push(person) }
  }

  rows = matrix.bit_rows()
  Counter {
    matrix: proof_only(matrix),
    order,
    method: choose_method(order.map(person => rows[person])),
  }
}

// Returns the sums under each prime, with the pairs of the first `asked_count` people in the order.
pub fn Counter.evaluate(self, asked_count: Size, under: [Prime]) -> List<Sums> {
  match @method {
    :small(rows) => List.filled(under.size, small_walk.evaluate(rows, asked_count))
    :merged(plan) => plan.evaluate(asked_count, under)
    :walked(rows) => walk.evaluate(rows, asked_count, under)
  }
}

// Whether each call of `evaluate` so far has given the true counts' remainders. That's only tested,
// so it's the condition of every claim that a count is exact.
pub spec fn sums_were_right() -> Bool {
  every Counter.evaluate(counter, asked_count, under) returned found {
    asked_count <= counter.order.size
      and are_right(found, counter.matrix, counter.order[..asked_count], under)
  }
}

pub spec fn are_right(found: [Sums], matrix: Matrix, asked_people: [Size], under: [Prime]) -> Bool {
  found.size == under.size
    and every k in 0..under.size { is_right(found[k], matrix, asked_people, under[k]) }
}

pub spec fn is_right(found: Sums, matrix: Matrix, asked_people: [Size], prime: Prime) -> Bool {
  found.total.floor_mod(prime) == matrix.draws() % prime
    and found.pairs.size == asked_people.size
    and every row in 0..asked_people.size {
      every task in 0..matrix.rows.size {
        if ways.allows(matrix.rows, asked_people[row], task) {
          found.pairs[row][task].floor_mod(prime)
            == matrix.draws_with(asked_people[row], task) % prime
        }
      }
    }
}

fn choose_method(rows: [Columns]) -> Method {
  if rows.size <= small_walk.max_size { return :small(rows) }

  plan = merge.plan(rows, merging_limit(rows.size)) else return :walked(rows)
  :merged(plan)
}

// The number of updates that take about as long as a walk. Merging needs memory for its states
// too, so past 2^24 a list is walked however long that takes.
fn merging_limit(size: Size) -> Int { min(2_000 + (1 << size) / 16, 1 << 24) }
