// Evaluates Ryser's sum by walking through the subsets of the columns, and skipping zero terms.
//
// The sieve tries every subset of the first columns. The others are walked in Gray code order, so
// that a step adds or removes one column, and changes each row's factor by one small update.
import parallel
import ./lanes { Lanes, Modulus }
import ./matrix { Columns, max_size }
import ./offsets
import ./primes { Prime }
import ./sieve { Factors, Sieve, Subsets }

// A factor is at most 32, so the product of a block of eight is at most 2^40, and is exact.
const block_rows = 8

const vectors_per_batch = sieve.width / lanes.width

// A matrix, laid out for walking.
type Walk {
  rows: List<Columns>,
  sieved_rows: [u16; max_size],  // Each row's part of the sieve's columns.
  empty_factors: Factors,        // The factors of the empty subset's term.
  gains: List<Factors>,          // What each walked column adds to the factors.
  sieve: Sieve,
}

// The padding leaves the permanent as it was. A small matrix gains people who can each take only a
// task of their own, and the spare rows of a block have the factor 1.
fn Walk.new(given: [Columns]) -> Walk {
  var padded = copy given
  for row in given.size..sieve.columns { padded.push(u32(1) << row) }

  column_order = sieve.order_columns(padded)
  rows = padded.map(row => {
    var reordered: Columns = 0
    for place, column in column_order { reordered |= ((row >> column) & 1) << place }
    reordered
  })

  var sieved_rows = [u16(0); max_size], empty_factors = [i16(1); max_size]
  for row, offset in offsets.choose(rows) {
    sieved_rows[row] = u16.wrap(rows[row])
    empty_factors[row] = i16(-offset)
  }

  gains = List.filled_by(rows.size - sieve.columns, walked => {
    sieve.gains(rows, u32(1) << (sieve.columns + walked))
  })

  Walk { rows, sieved_rows, empty_factors, gains, sieve: Sieve(rows) }
}

fn Walk.step_count(self) -> Int { 1 << @gains.size }

fn Walk.block_count(self) -> Int { @rows.size.ceil_div(block_rows) }

// The walked columns that are in the subset, and the factors that they give.
type Position { subset: Columns, factors: Factors }

fn walked_subset(step: Int) -> Columns { u32(step ^ (step >> 1)) << sieve.columns }

fn Walk.each_position(self, first_step: Int, steps: Int, visit: fn(Position)) {
  subset = walked_subset(first_step)
  var position = Position { subset, factors: sieve.gains(@rows, subset) }
  for row in 0..max_size { position.factors[row] += @empty_factors[row] }

  for step in first_step..first_step + steps {
    if step > first_step {
      direction: i16 = if walked_subset(step) > position.subset { 1 } else { -1 }
      gained = @gains[step.trailing_zeros()]
      for row in 0..max_size { position.factors[row] += direction * gained[row] }
      position.subset = walked_subset(step)
    }

    visit(position)
  }
}

// As many of the sieve's subsets as fit in a vector, and a small number for each of them.
type Batch = [u16; sieve.width]
type Shorts = [i16; sieve.width]

inline fn batch_at(subsets: Subsets, at: Int) -> Batch {
  var batch = [u16(0); sieve.width]
  batch.copy_from(subsets.items[at..at + sieve.width])
  batch
}

// A term is negative if its subset leaves out an odd number of columns. Unused lanes get 0.
inline fn Walk.signs(self, position: Position, batch: Batch, used_lanes: Int) -> Shorts {
  left_out = u16(@rows.size - position.subset.count_ones())
  used = u16(min(used_lanes, sieve.width))
  var signs = [i16(0); sieve.width]
  for lane in 0..sieve.width {
    sign: i16 = if (u16(batch[lane].count_ones()) ^ left_out) & 1 == 0 { 1 } else { -1 }
    signs[lane] = if u16(lane) < used { sign } else { 0 }
  }

  signs
}

inline fn Walk.factors(self, position: Position, batch: Batch, row: Int) -> Shorts {
  var factors = [position.factors[row]; sieve.width]
  for lane in 0..sieve.width {
    factors[lane] +%= i16((batch[lane] & @sieved_rows[row]).count_ones())
  }

  factors
}

// Multiplies the signs by a block's eight factors: three at a time in 16 bits, six in 32 bits, and
// then all of them as floats.
inline fn block_product(
  signs: Shorts,
  factors_of: fn(Int) -> Shorts,
) -> [Lanes; vectors_per_batch] {
  var thirds = [[i16(1); sieve.width], [i16(1); sieve.width], signs]
  for row in 0..block_rows {
    factors = factors_of(row)
    for lane in 0..sieve.width { thirds[row / 3][lane] *%= factors[lane] }
  }

  var product = [lanes.zeros; vectors_per_batch]
  for half in 0..2 {
    var six = [i32(0); 16], rest = [i32(0); 16]
    for lane in 0..16 {
      six[lane] = i32(thirds[0][16 * half + lane]) * i32(thirds[1][16 * half + lane])
      rest[lane] = i32(thirds[2][16 * half + lane])
    }

    for k in 0..2 {
      for lane in 0..8 {
        product[2 * half + k][lane] = F64(six[8 * k + lane]) * F64(rest[8 * k + lane])
      }
    }
  }

  product
}

// Adds these subsets' terms to the sum under each prime.
simd fn Walk.add_terms<blocks>(
  self,
  position: Position,
  subsets: Subsets,
  moduli: [Modulus],
  edit sums: [Lanes],
) {
  for at in 0..subsets.count by sieve.width {
    batch = batch_at(subsets, at)
    var products = [[lanes.zeros; vectors_per_batch]; blocks]
    for block in 0..blocks {
      signs = if block == 0 {
        @signs(position, batch, subsets.count - at)
      } else {
        [i16(1); sieve.width]
      }

      products[block] =
        block_product(signs, row => @factors(position, batch, block * block_rows + row))
    }

    for k, modulus in moduli {
      var sum = sums[k]
      for vector in 0..vectors_per_batch {
        var term = products[0][vector]
        for block in 1..blocks { term = modulus.times(term, products[block][vector]) }
        lanes.add(edit sum, term)
      }

      modulus.reduce(edit sum)
      sums[k] = sum
    }
  }
}

// Adds up the terms of some of the steps, under each prime.
fn Walk.sum_steps(self, first_step: Int, steps: Int, under: [Prime]) -> List<Int> {
  moduli = under.map(prime => Modulus(prime))
  var sums = List.filled(under.size, lanes.zeros), nonzero = Subsets()
  @each_position(first_step, steps, position => {
    @sieve.sift(position.factors, edit nonzero)
    match @block_count() {
      2 => @add_terms<2>(position, nonzero, moduli, edit sums)
      3 => @add_terms<3>(position, nonzero, moduli, edit sums)
      else => @add_terms<4>(position, nonzero, moduli, edit sums)
    }
  })

  sums.map(sum => lanes.total(sum))
}

// Returns the remainder of the number of draws under each prime.
pub fn draws_modulo(rows: [Columns], under: [Prime]) -> List<Int> {
  walk = Walk(rows)
  parts = if walk.step_count() <= 256 { 1 } else { 64 }
  steps = walk.step_count() / parts
  sums = parallel.filled_by(parts, part => walk.sum_steps(part * steps, steps, under))
  List.filled_by(under.size, k => sums.sum(part => part[k]).floor_mod(under[k]))
}
