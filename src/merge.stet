// Evaluates Ryser's sum a few columns at a time, merging subsets whose terms end the same way.
//
// This is the signed form of the sum. A row's factor counts its columns in the subset, less those
// outside it, and the terms add up to 2^n times the permanent. A subset has the same term as its
// complement, so only sizes up to half are needed.
//
// Once the subsets' final size is fixed, a row's factor is known as soon as its few exceptions have
// been taken. So each step multiplies a state's partial terms by the factors that it finishes, and
// adds them to the next state's. That's one small update, however many subsets the state has.
part merge_pairs

import hint
import ./lanes { Lanes, Modulus }
import ./matrix { Columns }
import ./merge_order { Exceptions }
import ./merge_steps { Choice, Layer, Step }
import ./primes { Prime }
import ./sums { Sums }

pub type Plan { rows: List<Columns>, exceptions: Exceptions, steps: List<Step>, work: Int }

// Returns none if too few subsets merge to keep the number of updates within the limit.
pub fn plan(rows: [Columns], work_limit: Int) -> Plan? {
  exceptions = Exceptions(rows)
  order = try merge_order.search(exceptions, work_limit)
  steps = merge_steps.plan(exceptions, order.stages) catch merge_steps.TooManyStates(_) {
    return none
  }

  Plan { rows, exceptions, steps, work: order.work }
}

// A pass through the steps, which adds up the terms of the subsets of one size. Each lane has its
// own prime, and may leave one row's factor out.
type Sweep<width> {
  size: Int,
  moduli: [Modulus; width],
  omitted_rows: [Size?; width] = [none; width],
}

// A sweep only has values for the states that can still reach its size. They're this range.
fn live_states(layer: Layer, size: Int) -> (Size, Size) {
  (layer.starts[max(size - layer.columns_left, 0)], layer.starts[size + 1])
}

fn live_count(layer: Layer, size: Int) -> Size {
  (first, end) = live_states(layer, size)
  end - first
}

// What a term starts as: 1 / 2^n under the prime, or twice that if it stands for its complement
// too.
fn Plan.first_value(self, size: Int, prime: Prime) -> F64 {
  var value = if 2 * size < @rows.size { 2 } else { 1 }
  for _ in 0..@rows.size { value = (value + value % 2 * prime) / 2 }
  F64(value)
}

// Works out, for each kind of state, the product of a choice's sign and the closing rows' factors.
inline fn Plan.find_factors<width>(
  self,
  step: Step,
  choice: Choice,
  sweep: Sweep<width>,
  edit factors: List<[F64; width]>,
) {
  is_negative = (step.columns & ~choice.added).count_ones() % 2 == 1
  factors.clear()
  factors.grow_to(step.examples.size, [if is_negative { -1.0 } else { 1.0 }; width])
  for row in step.closing_rows {
    exceptions = @exceptions.of_row[row]
    are_allowed = exceptions == @rows[row]
    without_exceptions =
      F64((if are_allowed { 0 } else { 2 * sweep.size }) - @rows[row].count_ones())
    var base = [without_exceptions; width], slope = [if are_allowed { 2.0 } else { -2.0 }; width]
    for lane in 0..width {
      if sweep.omitted_rows[lane] == row { (base[lane], slope[lane]) = (1.0, 0.0) }
    }

    for kind, example in step.examples {
      count = F64(((example | choice.added) & exceptions).count_ones())
      for lane in 0..width {
        factors[kind][lane] *= count.mul_add(slope[lane], base[lane])
      }
    }
  }
}

// Sums over so many updates stay exact.
const max_run = 1024

// The updates that one choice makes to some states of one size.
type Run {
  kinds: [u16],
  next_ranks: [u16],
  is_crowded: Bool,
  // Where the values start that are read, and those that are added to. One side is the run's
  // states, and the other is what `next_ranks` counts from.
  from: Size,
  to: Size,
}

inline fn each_run<direction>(step: Step, choice: Choice, final_size: Int, visit: fn(Run)) {
  added = choice.added.count_ones()
  first_before = live_states(step.from, final_size).0
  first_after = live_states(step.to, final_size).0
  largest = final_size - added
  for size in max(largest - step.to.columns_left, 0)..=min(largest, step.from.columns_taken) {
    size_end = Int(step.from.starts[size + 1])
    for start in Int(step.from.starts[size])..size_end by max_run {
      end = min(start + max_run, size_end)
      before = start - first_before
      after = step.to.starts[size + added] - first_after
      visit(Run {
        kinds: step.kinds[start..end],
        next_ranks: choice.next_ranks[start..end],
        is_crowded: step.is_crowded,
        from: if direction == forward { before } else { after },
        to: if direction == forward { after } else { before },
      })
    }
  }
}

// Going forward, a state's value is the sum of its terms so far. Going backward, it's the sum of
// the ways that they can end.
const forward = 0
const backward = 1

// Makes a run's updates. `from` and `to` start at the run's values. Each product is passed on with
// the place that it was added to.
inline fn update<width, direction>(
  run: Run,
  moduli: [Modulus; width],
  factors: [[F64; width]],
  from: [[F64; width]],
  edit to: [[F64; width]],
  note: fn(Int, [F64; width]),
) {
  require run.kinds.size == run.next_ranks.size
  require run.kinds.size <= if direction == forward { from.size } else { to.size }

  for k, kind in run.kinds {
    source = if direction == forward { k } else { Int(run.next_ranks[k]) }
    target = if direction == forward { Int(run.next_ranks[k]) } else { k }
    var product = copy factors[kind], value = copy from[source], sum = copy to[target]
    for lane in 0..width {
      product[lane] = moduli[lane].product(product[lane], value[lane])
      sum[lane] += product[lane]
    }

    if direction == forward and run.is_crowded {
      for lane in 0..width { sum[lane] = moduli[lane].remainder(sum[lane]) }
    }

    to[target] = sum
    note(target, product)
  }
}

// Each of the hot loops is kept in a function of its own, where it has all the registers.
simd fn Sweep.update<width, direction>(
  self,
  run: Run,
  factors: [[F64; width]],
  from: [[F64; width]],
  edit to: [[F64; width]],
) {
  hint.no_inline()
  update<width, direction>(run, @moduli, factors, from[run.from..], edit to[run.to..], (_, _) => {})
}

// Works out the values on one side of a step from those on the other.
simd fn Plan.cross<width, direction>(
  self,
  step: Step,
  sweep: Sweep<width>,
  from: [[F64; width]],
  edit to: [[F64; width]],
  edit factors: List<[F64; width]>,
) {
  to.fill([0.0; width])
  for choice in step.choices {
    @find_factors(step, choice, sweep, edit factors)
    each_run<direction>(step, choice, sweep.size, run => {
      sweep.update<direction>(run, factors, from, edit to)
    })
  }
}

// Adds up the terms of these sizes, with a lane for each prime.
fn Plan.totals<width>(self, under: [Prime], sizes: [Int]) -> List<Sums> {
  var found = List.filled(under.size, Sums(0))
  most = @most_live(sizes)
  var now = List.filled(most, [0.0; width])
  var next = List.filled(most, [0.0; width])
  var factors = List<[F64; width]>()
  for size in sizes {
    var sweep = Sweep<width> { size, moduli: [Modulus(primes.all[0]); width] }, first = [0.0; width]
    for lane, prime in under {
      sweep.moduli[lane] = Modulus(prime)
      first[lane] = @first_value(size, prime)
    }

    now[0] = first
    for step in @steps {
      @cross<width, forward>(step, sweep, now, edit next[..live_count(step.to, size)], edit factors)
      swap(edit now, edit next)
    }

    for lane, edit under_prime in found { under_prime.total += lanes.to_int(now[0][lane]) }
  }

  found
}

fn Plan.most_live(self, sizes: [Int]) -> Size {
  var most = 1
  for size in sizes {
    for step in @steps { most = max(most, live_count(step.to, size)) }
  }

  most
}

// Deals out the sizes back and forth, from the largest, which takes longest.
fn Plan.sizes_of_part(self, part: Int, parts: Int) -> List<Int> {
  var sizes = List<Int>()
  for turn in 0..=@rows.size / 2 {
    seat = turn % (2 * parts)
    if min(seat, 2 * parts - 1 - seat) == part { sizes.push(@rows.size / 2 - turn) }
  }

  sizes
}

// Returns the sums under each prime, with the pairs of the first `asked` rows.
pub fn Plan.add_up(self, asked: Size, under: [Prime]) -> List<Sums> {
  // Starting threads takes as long as a small sum.
  sweeps = if asked == 0 { 1 } else { (asked / 8 + 2) * under.size }
  parts = if @work * sweeps < 900_000 { 1 } else { 4 }
  sums.of_parts(parts, under.size, asked, part => {
    sizes = @sizes_of_part(part, parts)
    match (asked, under.size) {
      (0, 0..=2) => @totals<2>(under, sizes)
      (0, _) => @totals<4>(under, sizes)
      (_, 0) => []
      (_, 1) => @pair_sums<1>(asked, under, sizes)
      (_, 2) => @pair_sums<2>(asked, under, sizes)
      else => @pair_sums<2>(asked, under[..2], sizes) + @pair_sums<1>(asked, under[2..], sizes)
    }
  })
}
