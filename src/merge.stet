// Evaluates Ryser's sum a few columns at a time, merging subsets whose terms end the same way.
//
// This is the signed form of the sum. A row's factor counts its columns in the subset, less those
// outside it, and the terms add up to 2^n times the permanent. A subset has the same term as its
// complement, so only sizes up to half are needed.
//
// Once the subsets' final size is fixed, a row's factor is known as soon as its few exceptions have
// been taken. So each step multiplies a state's partial terms by the factors that it finishes, and
// adds them to the next state's. That's one small update, however many subsets the state has.
part merge_pairs, merge_runs

import ./lanes { Lanes, Modulus }
import ./matrix { Columns }
import ./merge_order { Exceptions }
import ./merge_steps { Layer, Step }
import ./primes { Prime }
import ./sums { Sums }

pub type Plan { rows: List<Columns>, exceptions: Exceptions, steps: List<Step>, work: Int }

// Returns none if too few subsets merge to keep the number of updates within the limit.
pub fn plan(rows: [Columns], work_limit: Int) -> Plan? {
  exceptions = Exceptions(rows)
  order = try merge_order.search(exceptions, work_limit)
  steps = merge_steps.plan(exceptions, order.stages) catch merge_steps.TooManyStates(_) {
    return none
  }

  Plan { rows, exceptions, steps, work: order.work }
}

// A pass through the steps, which adds up the terms of the subsets of one size. Each lane has its
// own prime, and may leave one row's factor out.
type Sweep<width> {
  size: Int,
  moduli: [Modulus; width],
  omitted_rows: [Size?; width] = [none; width],
}

// A sweep only has values for the states that can still reach its size. They're this range.
fn live_states(layer: Layer, size: Int) -> (Size, Size) {
  (layer.starts[max(size - layer.columns_left, 0)], layer.starts[size + 1])
}

fn live_count(layer: Layer, size: Int) -> Size {
  (first, end) = live_states(layer, size)
  end - first
}

// The lanes take the primes in turn.
fn sweep_for<width>(size: Int, under: [Prime]) -> Sweep<width> {
  var sweep = Sweep<width> { size, moduli: [Modulus(under[0]); width] }
  for lane in 0..width { sweep.moduli[lane] = Modulus(under[lane % under.size]) }
  sweep
}

// A term starts as 1 / 2^n under the prime, or twice that if it stands for its complement too.
fn Plan.first_values<width>(self, size: Int, under: [Prime]) -> [F64; width] {
  var values = [0.0; width]
  for lane, prime in under {
    var value = if 2 * size < @rows.size { 2 } else { 1 }
    for _ in 0..@rows.size { value = (value + value % 2 * prime) / 2 }
    values[lane] = Modulus(prime).remainder(F64(value))
  }

  values
}

type Factors<width> { of_choice: [[F64; width]; 2] }

// Works out, for each two choices and then each kind of state, the product of the choice's sign and
// the closing rows' factors.
inline fn Plan.find_factors<width>(
  self,
  step: Step,
  sweep: Sweep<width>,
  edit factors: List<Factors<width>>,
) {
  factors.clear()
  for c in 0..step.choices.size by 2 {
    sign = if (step.columns & ~step.choices[c]).count_ones() % 2 == 0 { 1.0 } else { -1.0 }
    factors.grow_by(step.examples.size, Factors<width> {
      of_choice: [[sign; width], [-sign; width]],
    })
  }

  for row in step.closing_rows {
    exceptions = @exceptions.of_row[row]
    are_allowed = exceptions == @rows[row]
    without_exceptions =
      F64((if are_allowed { 0 } else { 2 * sweep.size }) - @rows[row].count_ones())
    var base = [without_exceptions; width], slope = [if are_allowed { 2.0 } else { -2.0 }; width]
    for lane in 0..width {
      if sweep.omitted_rows[lane] == row { (base[lane], slope[lane]) = (1.0, 0.0) }
    }

    for c, added in step.choices {
      for kind, edit factor in factors.chunk(c / 2, step.examples.size) {
        count = F64(((step.examples[kind] | added) & exceptions).count_ones())
        for lane in 0..width {
          factor.of_choice[c % 2][lane] *= count.mul_add(slope[lane], base[lane])
        }
      }
    }
  }
}

// Works out the values on one side of a step from those on the other.
simd fn Plan.cross<width, direction>(
  self,
  step: Step,
  sweep: Sweep<width>,
  from: [[F64; width]],
  edit to: [[F64; width]],
  edit factors: List<Factors<width>>,
) {
  @find_factors(step, sweep, edit factors)
  sweep.each_run<direction>(step, edit to, (run, edit targets) => {
    if run.is_double {
      sweep.update<direction, 2>(step, run, factors, from, edit targets)
    } else {
      sweep.update<direction, 1>(step, run, factors, from, edit targets)
    }
  })
}

// Room for the values of an even layer and an odd one, and for the factors of the step between
// them.
type TwoLayers<width> { values: [List<[F64; width]>; 2], factors: List<Factors<width>> = [] }

fn Plan.two_layers<width>(self, sizes: [Int]) -> TwoLayers<width> {
  var most = [1, 1]
  for size in sizes {
    for number, step in @steps {
      edit of_parity = most[(number + 1) % 2]
      of_parity = max(of_parity, live_count(step.to, size))
    }
  }

  TwoLayers<width> {
    values: [List.filled(most[0], [0.0; width]), List.filled(most[1], [0.0; width])],
  }
}

// Adds up the terms of these sizes, with a lane for each prime.
fn Plan.totals<width>(self, under: [Prime], sizes: [Int]) -> List<Sums> {
  var found = List.filled(under.size, Sums(0)), latest = @two_layers<width>(sizes)
  for size in sizes {
    sweep = sweep_for<width>(size, under)
    latest.values[0][0] = @first_values<width>(size, under)
    for number, step in @steps {
      latest.values.edit_two(number % 2, 1 - number % 2, (edit from, edit to) => {
        @cross<width, forward>(step, sweep, from, edit to, edit latest.factors)
      })
    }

    totals = latest.values[@steps.size % 2][0]
    for lane, edit under_prime in found { under_prime.total += lanes.to_int(totals[lane]) }
  }

  found
}

// About how many times the steps are gone through for each size. A total takes one sweep, with a
// lane for each prime. Pairs take, for each prime, about two plain sweeps and a lane for each row.
fn estimated_sweeps(asked_count: Size, prime_count: Size) -> Int {
  plain_sweeps = 2
  if asked_count == 0 { 1 } else { (asked_count / lanes.width + plain_sweeps) * prime_count }
}

// Returns the sums under each prime, with the pairs of the first `asked_count` rows.
pub fn Plan.evaluate(self, asked_count: Size, under: [Prime]) -> List<Sums> {
  // The largest sizes take longest, so they go first.
  all_sizes = List.filled_by(@rows.size / 2 + 1, k => @rows.size / 2 - k)

  // Starting threads takes as long as a small sum.
  sweeps = estimated_sweeps(asked_count, under.size)
  parts = if @work * sweeps < 400_000 { 1 } else { all_sizes.size }
  sums.of_parts(parts, under.size, asked_count, part => {
    sizes = all_sizes.chunk(part, all_sizes.size / parts)
    match (asked_count, under.size) {
      (_, 0) => []
      (0, 1..=2) => @totals<2>(under, sizes)
      (0, _) => @totals<4>(under, sizes)
      (_, 1) => @pair_sums<1>(asked_count, under, sizes)
      (_, 2) => @pair_sums<2>(asked_count, under, sizes)
      else => @pair_sums<2>(asked_count, under[..2], sizes)
        + @pair_sums<1>(asked_count, under[2..], sizes)
    }
  })
}
