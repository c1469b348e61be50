// The counts of some rows' pairs, from the same steps.
//
// A pair's count is the sum of the terms without its row's factor, each signed by whether its
// subset has the column. Plain sweeps go forward and backward first, and keep every layer. A sweep
// without the row then sets out each way from the step that closes it. At each column that it
// passes, it's multiplied by the plain values from the other direction, which completes its terms.
part of merge

// The plain sweeps' values for one size, under `n` primes, and room for the other sweeps'.
type Workspace<n> {
  starts: List<Size> = [],     // Where each layer's values start, and where the last one's end.
  plain: [List<[F64; n]>; 2],  // For each direction.
  plain_factors: List<Factors<n>> = [],
  now: List<Lanes>,
  next: List<Lanes>,
  factors: List<Factors<lanes.width>> = [],
}

fn Plan.layer_starts(self, size: Int) -> List<Size> {
  var starts: List<Size> = [0, 1]
  for number, step in @steps { starts.push(starts[number + 1] + live_count(step.to, size)) }
  starts
}

// An asked row, and the step that multiplies its factor in.
type Closing { row: Size, step: Size }

// Adds up the terms of these sizes under `n` primes, for the total and the first `asked` rows.
fn Plan.pair_sums<n>(self, asked: Size, under: [Prime], sizes: [Int]) -> List<Sums> {
  require under.size == n

  var closings = List<Closing>()
  for number, step in @steps {
    for row in step.closing_rows {
      if row < asked { closings.push(Closing { row, step: number }) }
    }
  }

  all_live = sizes.map(size => @layer_starts(size)[@steps.size + 1]).max() else 0
  var found = List.filled(n, Sums(asked))
  var space = Workspace<n> {
    plain: [List.filled(all_live, [0.0; n]), List.filled(all_live, [0.0; n])],
    now: List.filled(@most_live(sizes), lanes.zeros),
    next: List.filled(@most_live(sizes), lanes.zeros),
  }

  for size in sizes {
    totals = @sweep_plainly(size, under, edit space)
    for k in 0..n { found[k].total += lanes.to_int(totals[k]) }

    // A row has a lane for each prime, and rows that close near each other share a sweep.
    for group in closings.chunks(lanes.width / n) {
      var sweep = Sweep<lanes.width> { size, moduli: [Modulus(under[0]); lanes.width] }
      for lane in 0..lanes.width {
        sweep.moduli[lane] = Modulus(under[lane % n])
        sweep.omitted_rows[lane] = group.get(lane / n)?.row
      }

      @sweep_without<n, forward>(group, sweep, edit space, edit found)
      @sweep_without<n, backward>(group, sweep, edit space, edit found)
    }
  }

  found
}

// Fills in every layer's plain values, and returns the sum of the terms.
fn Plan.sweep_plainly<n>(self, size: Int, under: [Prime], edit space: Workspace<n>) -> [F64; n] {
  space.starts = @layer_starts(size)
  last = space.starts[@steps.size]
  var sweep = Sweep<n> { size, moduli: [Modulus(under[0]); n] }
  for k, prime in under {
    sweep.moduli[k] = Modulus(prime)
    space.plain[forward][0][k] = sweep.moduli[k].remainder(@first_value(size, prime))
    space.plain[backward][last][k] = 1.0
  }

  for number, step in @steps {
    (start, middle, end) =
      (space.starts[number], space.starts[number + 1], space.starts[number + 2])
    edit values = space.plain[forward]
    @cross<n, forward>(
      step,
      sweep,
      values[start..middle],
      edit values[middle..end],
      edit space.plain_factors,
    )
    sweep.reduce(edit values[middle..end])
  }

  for number, step in reverse @steps {
    (start, middle, end) =
      (space.starts[number], space.starts[number + 1], space.starts[number + 2])
    edit values = space.plain[backward]
    @cross<n, backward>(
      step,
      sweep,
      values[middle..end],
      edit values[start..middle],
      edit space.plain_factors,
    )
    sweep.reduce(edit values[start..middle])
  }

  space.plain[forward][last]
}

// Sweeps from where the group's rows close to one end, and adds the sums for the columns on the
// way.
simd fn Plan.sweep_without<n, direction>(
  self,
  group: [Closing],
  sweep: Sweep<lanes.width>,
  edit space: Workspace<n>,
  edit found: [Sums],
) {
  is_forward = direction == forward
  first_layer = if is_forward { group[0].step } else { group[group.size - 1].step + 1 }
  for k, value in space.plain[direction][space.starts[first_layer]..space.starts[first_layer + 1]] {
    space.now[k] = repeated(value)
  }

  for crossed in 1..=if is_forward { @steps.size - first_layer } else { first_layer } {
    layer = if is_forward { first_layer + crossed } else { first_layer - crossed }
    number = if is_forward { layer - 1 } else { layer }
    opposite = space.plain[1 - direction][space.starts[layer]..space.starts[layer + 1]]
    by_choice = @cross_and_complete<n, direction>(
      @steps[number],
      sweep,
      space.now,
      edit space.next[..opposite.size],
      opposite,
      edit space.factors,
    )
    swap(edit space.now, edit space.next)

    for place, closing in group {
      if (number >= closing.step) != is_forward { continue }

      for c, added in @steps[number].choices {
        matrix.each_column(added, column => {
          for k in 0..n {
            found[k].pairs[closing.row][column] += 2 * lanes.to_int(by_choice[c][place * n + k])
          }
        })
      }
    }
  }

  // The terms that have a column were added twice, so taking all of them away once gives the signs.
  if not is_forward { return }
  for lane in 0..group.size * n {
    all_terms = lanes.to_int(space.now[0][lane])
    for edit sum in found[lane % n].pairs[group[lane / n].row] { sum -= all_terms }
  }
}

inline fn repeated<n>(value: [F64; n]) -> Lanes {
  var all = lanes.zeros
  for lane in 0..lanes.width { all[lane] = value[lane % n] }
  all
}

// Like `cross`, and returns the sum of the whole terms that make each choice. It skips the choice
// of no columns, which no pair needs.
simd fn Plan.cross_and_complete<n, direction>(
  self,
  step: Step,
  sweep: Sweep<lanes.width>,
  from: [Lanes],
  edit to: [Lanes],
  opposite: [[F64; n]],
  edit factors: List<Factors<lanes.width>>,
) -> [Lanes; merge_steps.max_choices] {
  var by_choice = [lanes.zeros; merge_steps.max_choices]
  @find_factors(step, sweep, edit factors)
  sweep.each_run<direction>(step, edit to, (run, edit targets) => {
    edit sums = by_choice[run.choice..]
    match (run.is_double, run.choice) {
      (false, 0) => sweep.update<direction, 1>(step, run, factors, from, edit targets)
      (false, _) => complete<n, direction, 1, 0>(
        step,
        sweep,
        run,
        factors,
        from,
        edit targets,
        opposite,
        edit sums,
      )
      (true, 0) => complete<n, direction, 2, 1>(
        step,
        sweep,
        run,
        factors,
        from,
        edit targets,
        opposite,
        edit sums,
      )
      (true, _) => complete<n, direction, 2, 0>(
        step,
        sweep,
        run,
        factors,
        from,
        edit targets,
        opposite,
        edit sums,
      )
    }
  })

  by_choice
}

// Makes a run's updates, and adds up the whole terms of each of its choices but the first
// `skipped`.
simd fn complete<n, direction, choices, skipped>(
  step: Step,
  sweep: Sweep<lanes.width>,
  run: Run,
  factors: [Factors<lanes.width>],
  from: [Lanes],
  edit to: [Lanes],
  opposite: [[F64; n]],
  edit by_choice: [Lanes],
) {
  require opposite.size == to.size

  hint.no_inline()

  // The two parts of each product are added up apart, and reduced only at the end.
  var highs = [lanes.zeros; choices], lows = [lanes.zeros; choices]
  rests = opposite[run.to..]
  update<lanes.width, direction, choices>(
    step,
    run,
    sweep.moduli,
    factors,
    from[run.from..],
    edit to[run.to..],
    (c, target, product) => {
      if c < skipped { return }

      rest = repeated(rests[target])
      for lane in 0..lanes.width {
        (high, low) = lanes.split_product<primes.bits>(product[lane], rest[lane])
        highs[c][lane] += high
        lows[c][lane] += low
      }
    },
  )

  for c in skipped..choices {
    for lane, modulus in sweep.moduli {
      lows[c][lane] = modulus.remainder(modulus.long_remainder(highs[c][lane]) + lows[c][lane])
    }

    lanes.add(edit by_choice[c], lows[c])
  }
}
