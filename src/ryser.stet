// Ryser's alternating sum for the permanent, under several primes.
//
// The sum has a term for each subset of the columns: the product of a factor for each row, which
// grows with the number of its columns in the subset. Working out all 2^n terms suits only
// a small group (small_walk.stet), and there are two ways to do less:
// - If rows allow nearly all the columns, or very few, most subsets can be merged (merge.stet).
// - Otherwise nearly all the terms can be made zero, and skipped (walk.stet).
import ./matrix { Columns }
import ./merge
import ./primes { Prime }
import ./small_walk
import ./sums { Sums }
import ./walk

pub type Method = small(rows: List<Columns>) | merged(merge.Plan) | walked(rows: List<Columns>)

pub fn choose_method(rows: [Columns]) -> Method {
  if rows.size <= small_walk.max_size { return :small(rows) }

  plan = merge.plan(rows, merging_limit(rows.size)) else return :walked(rows)
  :merged(plan)
}

// Returns the sums under each prime, with the pairs of the first `asked` rows.
pub fn Method.add_up(self, asked: Size, under: [Prime]) -> List<Sums> {
  match self {
    :small(rows) => List.filled(under.size, small_walk.add_up(rows, asked))
    :merged(plan) => plan.add_up(asked, under)
    :walked(rows) => walk.add_up(rows, asked, under)
  }
}

// The number of updates that take about as long as a walk. Merging needs memory for its states
// too, so past 2^24 a list is walked however long that takes.
fn merging_limit(size: Size) -> Int { min(2_000 + (1 << size) / 16, 1 << 24) }
