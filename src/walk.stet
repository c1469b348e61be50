// Evaluates Ryser's sum by walking through the subsets of the columns, and skipping zero terms.
//
// The sieve tries every subset of the first columns. The others are walked in Gray code order, so
// that a step adds or removes one column, and changes each row's factor by one small update.
part walk_pairs

import cpu/simd512
import ./bins { Bins, Row }
import ./lanes { Lanes, Modulus }
import ./matrix { Columns, max_size }
import ./offsets
import ./primes { Prime }
import ./sums { Sums }
import ./sieve { Factor, Factors, Gains, Sieve, Subsets }

// A factor is below 32, so the product of a block of eight is below 2^40, and is exact.
const block_rows = 8

const max_blocks = max_size / block_rows
const vectors_per_batch = sieve.width / lanes.width

type BlockCount = Int where 0 <= it <= max_blocks

// A matrix, laid out for walking.
type Walk {
  rows: List<Columns>,
  column_order: List<Int>,  // Where each of these rows' columns was in the matrix.
  asked_count: Size,        // How many of the first rows have their pairs counted.
  empty_factors: Factors,   // The factors of the empty subset's term.
  gains: List<Gains>,       // What each walked column adds to the factors.
  sieve: Sieve,
}

// The padding leaves the permanent as it was. A small matrix gains people who can each take only a
// task of their own, and the spare rows of a block have the factor 1.
fn Walk.new(given: [Columns], asked_count: Size = 0) -> Walk {
  var padded = copy given
  for row in given.size..sieve.columns { padded.push(u32(1) << row) }

  column_order = sieve.order_columns(padded)
  rows = padded.map(row => {
    var reordered: Columns = 0
    for place, column in column_order { reordered |= ((row >> column) & 1) << place }
    reordered
  })

  var empty_factors = [Factor(1); max_size]
  for row, offset in offsets.choose(rows) { empty_factors[row] = Factor(-offset) }

  gains = List.filled_by(rows.size - sieve.columns, walked => {
    sieve.gains(rows, u32(1) << (sieve.columns + walked))
  })

  Walk { rows, column_order, asked_count, empty_factors, gains, sieve: Sieve(rows, asked_count) }
}

fn Walk.step_count(self) -> Int { 1 << @gains.size }

fn Walk.block_count(self) -> BlockCount { @rows.size.ceil_div(block_rows) }

// The walked columns that are in the subset, and the factors that they give.
type Position {
  subset: Columns,
  factors: Factors,
  sieved_rows: [u16; max_size] = [u16(0); max_size],  // Each row's part of the sieve's columns.
}

fn walked_subset(step: Int) -> Columns { u32(step ^ (step >> 1)) << sieve.columns }

fn Walk.each_position(self, first_step: Int, steps: Int, visit: fn(Position)) {
  subset = walked_subset(first_step)
  var position = Position { subset, factors: @empty_factors }
  for row, gain in sieve.gains(@rows, subset) { position.factors[row] += gain }
  for row, allowed in @rows { position.sieved_rows[row] = u16(allowed & 0xffff) }

  for step in first_step..first_step + steps {
    if step > first_step {
      direction: i16 = if walked_subset(step) > position.subset { 1 } else { -1 }
      gained = @gains[step.trailing_zeros()]
      for row in 0..max_size { position.factors[row] += direction * gained[row] }
      position.subset = walked_subset(step)
    }

    visit(position)
  }
}

// As many of the sieve's subsets as fit in a vector.
type Batch = [u16; sieve.width]
type Sign = i16 where -1 <= it <= 1
type WholeFactor = i16 where -max_size < it < max_size  // Three of these multiply to an i16.

inline fn batch_at(subsets: [u16], at: Int) -> Batch {
  var batch = [u16(0); sieve.width]
  batch.copy_from(subsets[at..at + sieve.width])
  batch
}

// A term is negative if its subset leaves out an odd number of columns. Unused lanes get 0.
inline fn Walk.signs(
  self,
  position: Position,
  batch: Batch,
  used_lanes: Int,
) -> [Sign; sieve.width] {
  left_out = u16(@rows.size - position.subset.count_ones())
  used = u16(min(used_lanes, sieve.width))
  var signs = [Sign(0); sieve.width]
  for lane in 0..sieve.width {
    sign: Sign = if (u16(batch[lane].count_ones()) ^ left_out) & 1 == 0 { 1 } else { -1 }
    signs[lane] = if u16(lane) < used { sign } else { 0 }
  }

  signs
}

// Converts 32 numbers, in the steps that the processor has instructions for.
inline fn to_floats(number_at: fn(Int) -> i32) -> [Lanes; vectors_per_batch] {
  var floats = [lanes.zeros; vectors_per_batch]
  for half in 0..2 {
    var numbers = [i32(0); 16]
    for lane in 0..16 { numbers[lane] = number_at(16 * half + lane) }
    for k in 0..2 {
      for lane in 0..8 { floats[2 * half + k][lane] = F64(numbers[8 * k + lane]) }
    }
  }

  floats
}

// Multiplies the signs by a block's eight factors: three at a time in 16 bits, six in 32 bits, and
// then all of them as floats.
inline fn block_product(
  signs: [Sign; sieve.width],
  factors: [[WholeFactor; sieve.width]; block_rows],
) -> [Lanes; vectors_per_batch] {
  var thirds = [[i16(0); sieve.width]; 3]
  for lane in 0..sieve.width {
    thirds[0][lane] = factors[0][lane] * factors[1][lane] * factors[2][lane]
    thirds[1][lane] = factors[3][lane] * factors[4][lane] * factors[5][lane]
    thirds[2][lane] = factors[6][lane] * factors[7][lane] * signs[lane]
  }

  var product = to_floats(lane => i32(thirds[0][lane]) * i32(thirds[1][lane]))
  rest = to_floats(lane => i32(thirds[2][lane]))
  for k in 0..vectors_per_batch { product[k] = lanes.times(product[k], rest[k]) }
  product
}

const chunk_size = 256

// Some of a step's terms, with each block's factors multiplied out. The lanes that are left over in
// the last batch have zero terms.
type Chunk {
  count: Int where 0 <= it <= chunk_size = 0,
  subsets: [u16; chunk_size] = [u16(0); chunk_size],
  products: [[F64; chunk_size]; max_blocks] = [[1.0; chunk_size]; max_blocks],
  zero_rows: [Row; chunk_size] = [Row(0); chunk_size],
}

// Fills the chunk from the subsets, starting at `first`. Each of their terms has `zeros` factors
// that are zero, which is 0 or 1. Such a factor is left out, and its row is noted.
simd fn Walk.multiply<zeros>(
  self,
  position: Position,
  subsets: Subsets,
  first: Size,
  edit chunk: Chunk,
) {
  chunk.count = min(subsets.count - first, chunk_size)
  for block in 0..@block_count() {
    var allowed = [[u16(0); sieve.width]; block_rows]
    var bases = [[Factor(0); sieve.width]; block_rows]
    for row in 0..block_rows {
      allowed[row] = [position.sieved_rows[block * block_rows + row]; sieve.width]
      bases[row] = [position.factors[block * block_rows + row]; sieve.width]
    }

    var at = 0
    while at < chunk.count {
      batch = batch_at(subsets.items, first + at)
      var signs = [Sign(1); sieve.width], zero_rows = [Row(0); sieve.width]
      if block == 0 {
        signs = @signs(position, batch, chunk.count - at)
        chunk.subsets[at..at + sieve.width].copy_from(batch)
      } else {
        zero_rows.copy_from(chunk.zero_rows[at..at + sieve.width])
      }

      var factors = [[WholeFactor(0); sieve.width]; block_rows]
      for row in 0..block_rows {
        for lane in 0..sieve.width {
          factor = bases[row][lane] + i16((batch[lane] & allowed[row][lane]).count_ones())
          is_zero = zeros > 0 and factor == 0
          zero_rows[lane] = if is_zero { Row(block * block_rows + row) } else { zero_rows[lane] }
          factors[row][lane] = if is_zero { 1 } else { factor }
        }
      }

      product = block_product(signs, factors)
      if zeros > 0 { chunk.zero_rows[at..at + sieve.width].copy_from(zero_rows) }
      edit products = chunk.products[block][at..at + sieve.width]
      for k in 0..vectors_per_batch {
        products[k * lanes.width..(k + 1) * lanes.width].copy_from(product[k])
      }

      at += sieve.width
    }
  }
}

// A sum is reduced after this term of a chunk, and after the last.
const middle_term = chunk_size / 2

spec fn block_size() -> Int { (max_size - 1).power(block_rows) }

// The largest size of a term that has had this many blocks multiplied in.
spec fn term_size(blocks: Int) -> Int {
  if blocks <= 1 { block_size() } else { lanes.reduced_size(term_size(blocks - 1) * block_size()) }
}

// Each of a term's products can be reduced, and a lane has room for the terms between reductions.
pub proof fn terms_stay_exact() {
  claim block_size() <= lanes.max_exact
  claim every blocks in 1..max_blocks { lanes.can_reduce(term_size(blocks) * block_size()) }

  spec in_a_row = max(middle_term / lanes.width + 1, (chunk_size - middle_term) / lanes.width)
  claim lanes.reduced_size(lanes.max_exact) + in_a_row * term_size(max_blocks) <= lanes.max_exact
}

// Adds the terms to the sum under each prime.
simd fn Chunk.add_terms(self, moduli: [Modulus], edit sums: [Lanes]) {
  for k, modulus in moduli {
    var sum = sums[k]
    for at in 0..@count by lanes.width {
      var term = lanes.load(@products[0], at)
      for block in 1..max_blocks { term = modulus.times(term, lanes.load(@products[block], at)) }
      lanes.add(edit sum, term)
      if at == middle_term { modulus.reduce(edit sum) }
    }

    modulus.reduce(edit sum)
    sums[k] = sum
  }
}

// Adds up the terms of some of the steps, under each prime.
fn Walk.sum_steps(self, first_step: Int, steps: Int, under: [Prime]) -> List<Sums> {
  moduli = under.map(prime => Modulus(prime))
  var totals = List.filled(under.size, lanes.zeros), chunk = Chunk {}, nonzero = Subsets()
  if @asked_count == 0 {
    @each_position(first_step, steps, position => {
      @sieve.sift(position.factors, edit nonzero)
      for first in 0..nonzero.count by chunk_size {
        @multiply<0>(position, nonzero, first, edit chunk)
        chunk.add_terms(moduli, edit totals)
      }
    })

    return totals.map(total => Sums { total: lanes.total(total), pairs: [] })
  }

  var pairs = PairSums(moduli, @asked_count), one_zero = Subsets()
  @each_position(first_step, steps, position => {
    @sieve.sift_for_pairs(position.factors, edit nonzero, edit one_zero)
    pairs.move_to(position.subset)
    for first in 0..nonzero.count by chunk_size {
      @multiply<0>(position, nonzero, first, edit chunk)
      chunk.add_terms(moduli, edit totals)
      pairs.add_nonzero(chunk, position)
    }

    for first in 0..one_zero.count by chunk_size {
      @multiply<1>(position, one_zero, first, edit chunk)
      pairs.add_one_zero(chunk)
    }
  })

  by_prime = pairs.finish(@column_order)
  List.filled_by(under.size, k => Sums { total: lanes.total(totals[k]), pairs: by_prime[k] })
}

// Starting threads takes as long as a short walk. A longer one is cut into more parts than there
// are cores, since steps differ a lot in how many terms they have.
fn Walk.part_count(self) -> Int {
  if @step_count() * (@asked_count + 4) <= 1024 { return 1 }
  if @step_count() <= 1024 { 16 } else { 64 }
}

// Returns the sums under each prime, with the pairs of the first `asked_count` rows.
pub fn evaluate(rows: [Columns], asked_count: Size, under: [Prime]) -> List<Sums> {
  walk = Walk(rows, asked_count)
  parts = walk.part_count()
  steps = walk.step_count() / parts
  sums.of_parts(parts, under.size, asked_count, part => walk.sum_steps(part * steps, steps, under))
}
