// Ryser's alternating sum for the permanent, under one prime, in the form that Nijenhuis and Wilf
// gave it, which has half the terms.
//
// Give every column but the last a sign, in each of the 2^(n-1) ways. A term is the product of the
// signs and of all the rows' signed sums, and the terms add up to 2^(n-1) times the permanent.
//
// The columns are dealt out three ways:
// - The first three take their signs from a vector lane's number.
// - The next few are walked in Gray code order, so that a step flips one sign, and changes each
//   row's sum by one small update.
// - The rest take their signs from the walk's number, and the walks run on all cores.
part ryser_pairs

import parallel
import ./lanes { Lanes, Modulus, times }
import ./matrix { Matrix, max_size }
import ./primes { Prime }

const lane_columns = 3                // Their signs make 2^3 patterns, one for each lane.
const max_walked_columns = 14         // Enough to hide the cost of starting a walk.
const min_columns = lane_columns + 2  // One more is walked, and the last keeps its sign.

// A row's sum is at most 32, so the product of a block of eight is at most 2^40, and is exact.
const block_rows = 8

// A step adds little more than 2^44 to a running sum, so this many keep it below 2^53.
const steps_between_reductions = 256

type BlockCount = Int where 1 <= it <= max_size / block_rows
type WalkedColumns = Int where 1 <= it <= max_walked_columns

// A matrix, laid out for walking.
type Layout {
  size: Size,
  rows: [u32; max_size],  // A bit for each column.
  walked_columns: WalkedColumns,
  // What each row's sum gains when a walked column turns from minus to plus.
  gains: [[F64; max_size]; max_walked_columns],
}

// The padding leaves the permanent as it was. A small matrix gains people who can each take only a
// task of their own, and the spare rows of a block have only the last column, so their sum is 1.
fn Layout.new(matrix: Matrix) -> Layout {
  size = max(matrix.size(), min_columns)
  var rows = [u32(0); max_size]
  for row in matrix.size()..max_size { rows[row] = u32(1) << min(row, size - 1) }
  for row, entries in matrix.rows {
    for column, is_allowed in entries { rows[row] |= u32(Int(is_allowed)) << column }
  }

  walked_columns = min(size - lane_columns - 1, max_walked_columns)
  var gains = [[0.0; max_size]; max_walked_columns]
  for walked in 0..walked_columns {
    for row, bits in rows {
      gains[walked][row] = 2.0 * F64((bits >> (lane_columns + walked)) & 1)
    }
  }

  Layout { size, rows, walked_columns, gains }
}

fn Layout.block_count(self) -> BlockCount { @size.ceil_div(block_rows) }

fn Layout.walk_count(self) -> Int { 1 << (@size - 1 - lane_columns - @walked_columns) }

// The columns that are negative in this lane as a walk begins, and again as it ends.
fn Layout.negative_columns(self, walk: Int, lane: Int) -> u32 {
  u32((walk << (lane_columns + @walked_columns)) | lane)
}

// The product of the signs of `columns` in each lane, as a walk begins.
fn Layout.first_signs(self, walk: Int, columns: u32 = u32.max_value()) -> Lanes {
  var signs = lanes.zeros
  for lane in 0..lanes.width {
    is_even = (@negative_columns(walk, lane) & columns).count_ones() % 2 == 0
    signs[lane] = if is_even { 1.0 } else { -1.0 }
  }

  signs
}

fn Layout.first_row_sums(self, walk: Int) -> [Lanes; max_size] {
  var sums = [lanes.zeros; max_size]
  for lane in 0..lanes.width {
    negative = @negative_columns(walk, lane)
    for row, bits in @rows {
      sums[row][lane] = F64((bits & ~negative).count_ones() - (bits & negative).count_ones())
    }
  }

  sums
}

// Returns the walked column whose sign flips after this step, and its new sign. Steps count from 1,
// and the last one closes the Gray code's cycle.
inline fn Layout.flip_after(self, step: u32) -> (Int, Lanes) {
  column = min(step.trailing_zeros(), @walked_columns - 1)
  code = (step - 1) ^ ((step - 1) >> 1)
  (column, [F64(2 * Int((code >> column) & 1) - 1); lanes.width])
}

inline fn block_product(sums: [Lanes; max_size], block: Int) -> Lanes {
  at = block * block_rows
  first_half = times(times(sums[at], sums[at + 1]), times(sums[at + 2], sums[at + 3]))
  second_half = times(times(sums[at + 4], sums[at + 5]), times(sums[at + 6], sums[at + 7]))
  times(first_half, second_half)
}

// Divides a sum over all the walks by 2^(n-1), under the prime.
fn Layout.unscaled(self, sum: Int, prime: Prime) -> Int {
  var remainder = sum.floor_mod(prime)
  for _ in 1..@size { remainder = (remainder + remainder % 2 * prime) / 2 }
  remainder
}
