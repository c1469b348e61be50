// The hot loop of a sweep, which carries values across a step for a run of states.
part of merge

// Going forward, a state's value is the sum of its terms so far. Going backward, it's the sum of
// the ways that they can end.
const forward = 0
const backward = 1

// Sums over so many updates stay exact.
const max_run = merge_steps.max_arrivals

// No update's product is larger than this once it's reduced.
const max_update = 3 << 40

// A state's value is the sum of the updates that reach it. If it's crowded, that's one run's and
// what was left of the runs before. Going backward, it's an update for each choice.
spec fn value_size() -> Int {
  max(max(merge_steps.max_arrivals, max_run + 1), merge_steps.max_choices) * max_update
}

// Such a value times a step's factors reduces to an update that's no larger than those that made
// it.
pub proof fn sweeps_stay_exact() {
  spec product = value_size() * matrix.max_size.power(merge_steps.max_closing_rows)
  claim value_size() <= lanes.max_exact
  claim lanes.reduced_size(value_size()) <= max_update
  claim lanes.can_reduce(product) and lanes.reduced_size(product) <= max_update
}

// Some states of one size, and the one or two choices that they make.
type Run {
  start: u32,
  end: u32,
  choice: Size,
  is_double: Bool,  // Whether they make the next choice too, which adds one more column.
  from: u32,        // Where the values start that are read,
  to: u32,          // and those that are added to.
  gap: u32,         // From the states that the first choice leads to, to those of the second.
}

// Passes on the runs that can still reach the final size. The values in `to` are zeroed just ahead
// of the first run that adds to them, so that they're still in the cache.
inline fn Sweep.each_run<width, direction>(
  self,
  step: Step,
  edit to: [[F64; width]],
  visit: fn(Run, edit [[F64; width]]),
) {
  first_before = live_states(step.from, @size).0
  first_after = live_states(step.to, @size).0
  least_after = @size - step.to.columns_left
  var zeroed = 0
  for size in max(@size - step.from.columns_left, 0)..=min(@size, step.from.columns_taken) {
    size_end = Int(step.from.starts[size + 1])
    reach = if direction == forward {
      step.to.starts[min(size + step.columns.count_ones(), @size) + 1] - first_after
    } else {
      size_end - first_before
    }

    to[zeroed..reach].fill([0.0; width])
    zeroed = reach

    for pair in 0..step.choices.size by 2 {
      smaller = size + step.choices[pair].count_ones()
      first = max(smaller, least_after)
      last = min(smaller + Int(step.columns != 0), @size)
      if first > last { continue }

      for start in Int(step.from.starts[size])..size_end by max_run {
        before = u32(start - first_before)
        after = u32(step.to.starts[first] - first_after)
        run = Run {
          start: u32(start),
          end: u32(min(start + max_run, size_end)),
          choice: pair + first - smaller,
          is_double: first < last,
          from: if direction == forward { before } else { after },
          to: if direction == forward { after } else { before },
          gap: step.to.starts[last] - step.to.starts[first],
        }

        visit(run, edit to)
        if direction == forward and step.is_crowded {
          @reduce(edit to[after..step.to.starts[last + 1] - first_after])
        }
      }
    }
  }
}

// Makes a run's updates. Each product is passed on, with its choice and the place that it's added
// to.
inline fn update<width, direction, choices>(
  step: Step,
  run: Run,
  moduli: [Modulus; width],
  factors: [Factors<width>],
  from: [[F64; width]],
  edit to: [[F64; width]],
  note: fn(Int, Int, [F64; width]),
) {
  moves = step.moves[run.choice / 2][run.start..run.end]
  by_kind = factors.chunk(run.choice / 2, step.examples.size)
  for before, move in moves {
    var own = if direction == forward { copy from[before] } else { copy to[before] }
    for c in 0..choices {
      which = if choices == 2 { c } else { run.choice % 2 }
      after = Int(move.next_ranks[which]) + c * run.gap
      var product = copy by_kind[move.kind].of_choice[which]
      if direction == forward {
        var sum = copy to[after]
        for lane in 0..width {
          product[lane] = moduli[lane].product(product[lane], own[lane])
        }

        for lane in 0..width { sum[lane] += product[lane] }
        to[after] = sum
        note(c, after, product)
      } else {
        for lane in 0..width {
          product[lane] = moduli[lane].product(product[lane], from[after][lane])
        }

        for lane in 0..width { own[lane] += product[lane] }
        note(c, before, product)
      }
    }

    if direction == backward { to[before] = own }
  }
}

// Makes a run's updates, and nothing more.
simd fn Sweep.update<width, direction, choices>(
  self,
  step: Step,
  run: Run,
  factors: [Factors<width>],
  from: [[F64; width]],
  edit to: [[F64; width]],
) {
  update<width, direction, choices>(
    step,
    run,
    @moduli,
    factors,
    from[run.from..],
    edit to[run.to..],
    (_, _, _) => {},
  )
}

simd fn Sweep.reduce<width>(self, edit values: [[F64; width]]) {
  for edit value in values {
    for lane in 0..width { value[lane] = @moduli[lane].remainder(value[lane]) }
  }
}
