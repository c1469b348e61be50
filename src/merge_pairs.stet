// The counts of some rows' pairs, from the same steps.
//
// A pair's count is the sum of the terms without its row's factor, each signed by whether its
// subset has the column. A sweep without the row sets out each way from the step that closes it. At
// each column that it passes, it's multiplied by the values of a plain sweep from the other end,
// which completes its terms.
part of merge

// The values of one size's sweeps, under `n` primes.
type Workspace<n> {
  // Every layer of the plain sweeps. One that turns back overwrites the values that it passes.
  plain: List<[F64; n]>,
  starts: List<Size> = [],  // Where each layer starts in that, and where the last one ends.
  plain_factors: List<Factors<n>> = [],
  latest: TwoLayers<lanes.width>,
}

fn Plan.layer_starts(self, size: Int) -> List<Size> {
  var starts: List<Size> = [0, 1]
  for number, step in @steps { starts.push(starts[number + 1] + live_count(step.to, size)) }
  starts
}

// An asked row, and the step that multiplies its factor in.
type Closing { row: Size, step: Size }

// Adds up the terms of these sizes under `n` primes, for the total and the first `asked_count`
// rows.
fn Plan.pair_sums<n>(self, asked_count: Size, under: [Prime], sizes: [Int]) -> List<Sums> {
  require under.size == n

  var closings = List<Closing>()
  for number, step in @steps {
    for row in step.closing_rows {
      if row < asked_count { closings.push(Closing { row, step: number }) }
    }
  }

  all_live = sizes.map(size => @layer_starts(size)[@steps.size + 1]).max() else 0
  var found = List.filled(n, Sums(asked_count))
  var space = Workspace<n> {
    plain: List.filled(all_live, [0.0; n]),
    latest: @two_layers<lanes.width>(sizes),
  }

  // A *bundle* is some rows that close near each other and share a sweep, in which each has a lane
  // for each prime.
  bundles = closings.chunks(lanes.width / n).list()
  for size in sizes {
    @add_pair_terms(size, under, bundles, edit space, edit found)
  }

  found
}

fn Plan.add_pair_terms<n>(
  self,
  size: Int,
  under: [Prime],
  bundles: [[Closing]],
  edit space: Workspace<n>,
  edit found: [Sums],
) {
  space.starts = @layer_starts(size)
  last = space.starts[@steps.size]
  plain = sweep_for<n>(size, under)
  space.plain[0] = @first_values<n>(size, under)
  @sweep_plainly<n, forward>(plain, 0, @steps.size, edit space)
  for k in 0..n { found[k].total += lanes.to_int(space.plain[last][k]) }

  space.plain[last] = [1.0; n]
  var layer = @steps.size
  for bundle in reverse bundles {
    @sweep_plainly<n, backward>(plain, layer, bundle[bundle.size - 1].step + 1, edit space)
    layer = bundle[bundle.size - 1].step + 1
    @sweep_without<n, backward>(
      bundle,
      sweep_without_rows(size, under, bundle),
      layer,
      edit space,
      edit found,
    )
  }

  @sweep_plainly<n, backward>(plain, layer, bundles[0][0].step + 1, edit space)
  layer = bundles[0][0].step
  for bundle in bundles {
    @sweep_plainly<n, forward>(plain, layer, bundle[0].step, edit space)
    layer = bundle[0].step
    @sweep_without<n, forward>(
      bundle,
      sweep_without_rows(size, under, bundle),
      layer,
      edit space,
      edit found,
    )
  }
}

fn sweep_without_rows(size: Int, under: [Prime], bundle: [Closing]) -> Sweep<lanes.width> {
  var sweep = sweep_for<lanes.width>(size, under)
  for lane, edit row in sweep.omitted_rows { row = bundle.get(lane / under.size)?.row }
  sweep
}

// Works out the plain values from one layer as far as another.
fn Plan.sweep_plainly<n, direction>(
  self,
  sweep: Sweep<n>,
  first_layer: Int,
  last_layer: Int,
  edit space: Workspace<n>,
) {
  for crossed in 0..(last_layer - first_layer).abs() {
    number = if direction == forward { first_layer + crossed } else { first_layer - crossed - 1 }
    (start, middle, end) =
      (space.starts[number], space.starts[number + 1], space.starts[number + 2])
    step = @steps[number]
    edit values = space.plain
    edit factors = space.plain_factors
    if direction == forward {
      @cross<n, forward>(step, sweep, values[start..middle], edit values[middle..end], edit factors)
      sweep.reduce(edit values[middle..end])
    } else {
      @cross<n, backward>(
        step,
        sweep,
        values[middle..end],
        edit values[start..middle],
        edit factors,
      )
      sweep.reduce(edit values[start..middle])
    }
  }
}

// Sweeps from where the bundle's rows close to one end, and adds the sums for the columns on the
// way.
simd fn Plan.sweep_without<n, direction>(
  self,
  bundle: [Closing],
  sweep: Sweep<lanes.width>,
  first_layer: Int,
  edit space: Workspace<n>,
  edit found: [Sums],
) {
  is_forward = direction == forward
  edit latest = space.latest
  for k, value in space.plain[space.starts[first_layer]..space.starts[first_layer + 1]] {
    latest.values[first_layer % 2][k] = repeated(value)
  }

  for crossed in 1..=if is_forward { @steps.size - first_layer } else { first_layer } {
    layer = if is_forward { first_layer + crossed } else { first_layer - crossed }
    number = if is_forward { layer - 1 } else { layer }
    opposite = space.plain[space.starts[layer]..space.starts[layer + 1]]
    var by_choice = [lanes.zeros; merge_steps.max_choices]
    latest.values.edit_two(1 - layer % 2, layer % 2, (edit from, edit to) => {
      by_choice = @cross_and_complete<n, direction>(
        @steps[number],
        sweep,
        from,
        edit to[..opposite.size],
        opposite,
        edit latest.factors,
      )
    })

    for place, closing in bundle {
      if (number >= closing.step) != is_forward { continue }

      for c, added in @steps[number].choices {
        matrix.each_column(added, column => {
          for k in 0..n {
            found[k].pairs[closing.row][column] += 2 * lanes.to_int(by_choice[c][place * n + k])
          }
        })
      }
    }
  }

  // The terms that have a column were added twice, so taking all of them away once gives the signs.
  if not is_forward { return }
  for lane in 0..bundle.size * n {
    all_terms = lanes.to_int(latest.values[@steps.size % 2][0][lane])
    for edit sum in found[lane % n].pairs[bundle[lane / n].row] { sum -= all_terms }
  }
}

inline fn repeated<n>(value: [F64; n]) -> Lanes {
  var all = lanes.zeros
  for lane in 0..lanes.width { all[lane] = value[lane % n] }
  all
}

// Like `cross`, and returns the sum of the whole terms that make each choice. It skips the choice
// of no columns, which no pair needs.
simd fn Plan.cross_and_complete<n, direction>(
  self,
  step: Step,
  sweep: Sweep<lanes.width>,
  from: [Lanes],
  edit to: [Lanes],
  opposite: [[F64; n]],
  edit factors: List<Factors<lanes.width>>,
) -> [Lanes; merge_steps.max_choices] {
  var by_choice = [lanes.zeros; merge_steps.max_choices]
  @find_factors(step, sweep, edit factors)
  sweep.each_run<direction>(step, edit to, (run, edit targets) => {
    edit sums = by_choice[run.choice..]
    match (run.is_double, run.choice) {
      (false, 0) => sweep.update<direction, 1>(step, run, factors, from, edit targets)
      (false, _) => complete<n, direction, 1, 0>(
        step,
        sweep,
        run,
        factors,
        from,
        edit targets,
        opposite,
        edit sums,
      )
      (true, 0) => complete<n, direction, 2, 1>(
        step,
        sweep,
        run,
        factors,
        from,
        edit targets,
        opposite,
        edit sums,
      )
      (true, _) => complete<n, direction, 2, 0>(
        step,
        sweep,
        run,
        factors,
        from,
        edit targets,
        opposite,
        edit sums,
      )
    }
  })

  by_choice
}

// A whole term is an update times a reduced value. A run's terms can be added up in two parts, and
// so can the reduced sums of all of a step's runs, of which each size has up to 2^16 states.
pub proof fn whole_terms_stay_exact() {
  spec term = max_update * lanes.reduced_size(value_size())
  spec unit = 1 << primes.bits
  spec runs = (matrix.max_size + 1) * (1 << 16).ceil_div(max_run)
  claim lanes.can_split(term, primes.bits) and max_run * (term / unit + 1) <= lanes.max_exact
  claim max_run * unit / 2 + lanes.long_reduced_size() <= lanes.max_exact
  claim runs * lanes.reduced_size(lanes.max_exact) <= lanes.max_exact
}

// Makes a run's updates, and adds up the whole terms of each of its choices but the first
// `skipped`.
simd fn complete<n, direction, choices, skipped>(
  step: Step,
  sweep: Sweep<lanes.width>,
  run: Run,
  factors: [Factors<lanes.width>],
  from: [Lanes],
  edit to: [Lanes],
  opposite: [[F64; n]],
  edit by_choice: [Lanes],
) {
  require opposite.size == to.size

  // The two parts of each product are added up apart, and reduced only at the end.
  var highs = [lanes.zeros; choices], lows = [lanes.zeros; choices]
  rests = opposite[run.to..]
  update<lanes.width, direction, choices>(
    step,
    run,
    sweep.moduli,
    factors,
    from[run.from..],
    edit to[run.to..],
    (c, target, product) => {
      if c < skipped { return }

      rest = repeated(rests[target])
      for lane in 0..lanes.width {
        (high, low) = lanes.split_product<primes.bits>(product[lane], rest[lane])
        highs[c][lane] += high
        lows[c][lane] += low
      }
    },
  )

  for c in skipped..choices {
    for lane, modulus in sweep.moduli {
      lows[c][lane] = modulus.remainder(modulus.long_remainder(highs[c][lane]) + lows[c][lane])
    }

    lanes.add(edit by_choice[c], lows[c])
  }
}
