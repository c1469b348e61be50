// Evaluates Ryser's sum a few columns at a time, merging subsets whose terms end the same way.
//
// This is the signed form of the sum. A row's factor counts its columns in the subset, less those
// outside it, and the terms add up to 2^n times the permanent. A subset has the same term as its
// complement, so only sizes up to half are needed.
//
// Once the subsets' final size is fixed, a row's factor is known as soon as its few exceptions have
// been taken. So each step multiplies a state's partial terms by the factors that it finishes, and
// adds them to the next state's. That's one small update, however many subsets the state has.
import ./lanes { Modulus }
import ./matrix { Columns }
import ./merge_order { Exceptions }
import ./merge_steps { Choice, Layer, Step }
import ./primes { Prime }
import ./sums { Sums }

pub type Plan { rows: List<Columns>, exceptions: Exceptions, steps: List<Step>, work: Int }

// Returns none if too few subsets merge to keep the number of updates within the limit.
pub fn plan(rows: [Columns], work_limit: Int) -> Plan? {
  exceptions = Exceptions(rows)
  order = try merge_order.search(exceptions, work_limit)
  steps = merge_steps.plan(exceptions, order.stages) catch merge_steps.TooManyStates(_) {
    return none
  }

  Plan { rows, exceptions, steps, work: order.work }
}

// A pass through the steps, which adds up the terms of the subsets of one size. Each lane has its
// own prime, and may leave one row's factor out.
type Sweep<width> {
  size: Int,
  moduli: [Modulus; width],
  omitted_rows: [Size?; width] = [none; width],
}

// A sweep only has values for the states that can still reach its size. They're this range.
fn live_states(layer: Layer, size: Int) -> (Size, Size) {
  (layer.starts[max(size - layer.columns_left, 0)], layer.starts[size + 1])
}

fn live_count(layer: Layer, size: Int) -> Size {
  (first, end) = live_states(layer, size)
  end - first
}

// What a term starts as: 1 / 2^n under the prime, or twice that if it stands for its complement
// too.
fn Plan.first_value(self, size: Int, prime: Prime) -> F64 {
  var value = if 2 * size < @rows.size { 2 } else { 1 }
  for _ in 0..@rows.size { value = (value + value % 2 * prime) / 2 }
  F64(value)
}

// Works out, for each kind of state, the product of a choice's sign and the closing rows' factors.
inline fn Plan.find_factors<width>(
  self,
  step: Step,
  choice: Choice,
  sweep: Sweep<width>,
  edit factors: List<[F64; width]>,
) {
  is_negative = (step.columns & ~choice.added).count_ones() % 2 == 1
  factors.clear()
  factors.grow_to(step.examples.size, [if is_negative { -1.0 } else { 1.0 }; width])
  for row in step.closing_rows {
    exceptions = @exceptions.of_row[row]
    are_allowed = exceptions == @rows[row]
    without_exceptions =
      F64((if are_allowed { 0 } else { 2 * sweep.size }) - @rows[row].count_ones())
    var base = [without_exceptions; width], slope = [if are_allowed { 2.0 } else { -2.0 }; width]
    for lane in 0..width {
      if sweep.omitted_rows[lane] == row { (base[lane], slope[lane]) = (1.0, 0.0) }
    }

    for kind, example in step.examples {
      count = F64(((example | choice.added) & exceptions).count_ones())
      for lane in 0..width {
        factors[kind][lane] *= count.mul_add(slope[lane], base[lane])
      }
    }
  }
}

// The updates that one choice makes to the states of one size.
type Run {
  kinds: [u16],
  next_ranks: [u16],
  before: Size,  // Where those states' values start.
  after: Size,   // Where the values start that `next_ranks` counts from.
}

inline fn each_run(step: Step, choice: Choice, final_size: Int, visit: fn(Run)) {
  added = choice.added.count_ones()
  first_before = live_states(step.from, final_size).0
  first_after = live_states(step.to, final_size).0
  largest = final_size - added
  for size in max(largest - step.to.columns_left, 0)..=min(largest, step.from.columns_taken) {
    (start, end) = (step.from.starts[size], step.from.starts[size + 1])
    visit(Run {
      kinds: step.kinds[start..end],
      next_ranks: choice.next_ranks[start..end],
      before: start - first_before,
      after: step.to.starts[size + added] - first_after,
    })
  }
}

simd fn Plan.step_forward<width>(
  self,
  step: Step,
  sweep: Sweep<width>,
  before: [[F64; width]],
  edit after: [[F64; width]],
  edit factors: List<[F64; width]>,
) {
  after.fill([0.0; width])
  for choice in step.choices {
    @find_factors(step, choice, sweep, edit factors)
    each_run(step, choice, sweep.size, run => {
      from = before[run.before..run.before + run.kinds.size]
      edit to = after[run.after..]
      for k, kind in run.kinds {
        edit sum = to[run.next_ranks[k]]
        for lane in 0..width {
          sum[lane] += sweep.moduli[lane].product(factors[kind][lane], from[k][lane])
        }

        if step.is_crowded {
          for lane in 0..width { sum[lane] = sweep.moduli[lane].remainder(sum[lane]) }
        }
      }
    })
  }
}

// Adds up the terms of these sizes, with a lane for each prime.
fn Plan.totals<width>(self, under: [Prime], sizes: [Int]) -> List<Sums> {
  var found = List.filled(under.size, Sums(0))
  most = @most_live(sizes)
  var now = List.filled(most, [0.0; width])
  var next = List.filled(most, [0.0; width])
  var factors = List<[F64; width]>()
  for size in sizes {
    var sweep = Sweep<width> { size, moduli: [Modulus(primes.all[0]); width] }, first = [0.0; width]
    for lane, prime in under {
      sweep.moduli[lane] = Modulus(prime)
      first[lane] = @first_value(size, prime)
    }

    now[0] = first
    for step in @steps {
      @step_forward(step, sweep, now, edit next[..live_count(step.to, size)], edit factors)
      swap(edit now, edit next)
    }

    for lane, edit under_prime in found { under_prime.total += lanes.to_int(now[0][lane]) }
  }

  found
}

fn Plan.most_live(self, sizes: [Int]) -> Size {
  var most = 1
  for size in sizes {
    for step in @steps { most = max(most, live_count(step.to, size)) }
  }

  most
}

// Deals out the sizes back and forth, from the largest, which takes longest.
fn Plan.sizes_of_part(self, part: Int, parts: Int) -> List<Int> {
  var sizes = List<Int>()
  for turn in 0..=@rows.size / 2 {
    seat = turn % (2 * parts)
    if min(seat, 2 * parts - 1 - seat) == part { sizes.push(@rows.size / 2 - turn) }
  }

  sizes
}

// Returns the total's sum under each prime.
pub fn Plan.add_up(self, under: [Prime]) -> List<Sums> {
  parts = if @work < 600_000 { 1 } else { 4 }  // Starting threads takes as long as a small sum.
  sums.of_parts(parts, under.size, 0, part => {
    sizes = @sizes_of_part(part, parts)
    if under.size <= 2 { @totals<2>(under, sizes) } else { @totals<4>(under, sizes) }
  })
}
