// Finds the terms of Ryser's sum that aren't zero, with a bit for each term.
//
// A term belongs to a subset of the columns, and has a factor for each row, which grows by one for
// each of the row's columns in the subset. The sieve tries all subsets of the first 16 columns:
// - Nine of them pick a bit of a 512-bit mask, and a table has the mask of each row's zeros.
// - Two pick one of the four masks that are worked on together.
// - Five count the steps of a loop, in which a row is only looked up again if its factor changes.
import masks
import cpu/filters
import ./matrix { Columns, max_size }
import ./offsets

pub const columns = 16
pub const width = 32

const word_columns = 4
const mask_columns = 9
const first_step_column = mask_columns + 2
const step_columns = columns - first_step_column
const word_count = 1 << (columns - word_columns)

type Mask = [u16; width]
const no_bits: Mask = [u16(0); width]
const all_bits: Mask = [u16(0xffff); width]

// A row has a mask for each count of its columns from 0 to 9, and three empty ones on either side.
const margin = 3
const masks_per_row = mask_columns + 1 + margin

// A row's factor, for a subset that has none of the sieve's columns. It can have no more than the
// 16 other columns, and its offset is at least 1.
pub type Factor = i16 where -offsets.max_offset <= it < max_size - columns
pub type Factors = [Factor; max_size]

pub type Gain = i16 where 0 <= it <= columns
pub type Gains = [Gain; max_size]

// What each row's factor gains from up to 16 columns.
pub fn gains(rows: [Columns], subset: Columns) -> Gains {
  var counts = [Gain(0); max_size]
  for row, allowed in rows { counts[row] = Gain((allowed & subset).count_ones()) }
  counts
}

// Returns the columns in the order that suits the sieve. Those that change most often are picked to
// be in the fewest rows between them.
pub fn order_columns(rows: [Columns]) -> List<Int> {
  require columns <= rows.size <= max_size

  var others = List.filled_by(rows.size, column => column), picked = List<Int>()
  var untouched = copy rows
  for _ in mask_columns..columns {
    rarest = others.find_min_by(column => untouched.count(row => matrix.has(row, column)))
      else panic("there are more columns than are picked")
    column = others.remove(rarest)
    picked.push(column)
    untouched.retain(row => not matrix.has(row, column))
  }

  others[..mask_columns] + picked + others[mask_columns..]
}

pub type Sieve {
  // The rows, from those that change least often to those that change most. The other fields list
  // rows in this order.
  order: List<Size>,
  starts: [RowCount; last_rank + 2],  // Where the rows of each rank start.
  table: List<Mask>,
  unasked: [u16; max_size],  // All ones for a row that isn't asked about.
  step_gains: List<Gains>,
}

type RowCount = Int where 0 <= it <= max_size

const last_rank = step_columns + 3

// Ranks a row by the first of the steps' columns that it has, from 0 if it has none. The last three
// ranks are for rows that differ among a step's four masks.
fn rank(row: Columns) -> Int {
  within_step = Int((row >> mask_columns) & 3)
  if within_step != 0 { return step_columns + within_step }
  max(step_columns - (row >> first_step_column).trailing_zeros(), 0)
}

// The first `asked_count` rows are those whose pairs are being counted.
pub fn Sieve.new(rows: [Columns], asked_count: Size = 0) -> Sieve {
  require rows.size <= max_size

  order = List.filled_by(rows.size, row => Size(row)).sorted_by(row => rank(rows[row]))
  sorted = order.map(row => rows[row])
  var starts = [RowCount(0); last_rank + 2]
  for least, edit start in starts { start = rows.count(row => rank(row) < least) }

  var table = List.filled(margin + rows.size * masks_per_row, no_bits)
  for place, row in sorted {
    sort_subsets(row, edit table[margin + place * masks_per_row..])
  }

  step_gains = List.filled_by(1 << step_columns, k => gains(sorted, u32(k << first_step_column)))
  var unasked = [u16(0); max_size]
  for place, row in order {
    unasked[place] = if row < asked_count { 0 } else { 0xffff }
  }

  Sieve { order, starts, table, unasked, step_gains }
}

// Sets each subset's bit in the mask for the number of the row's columns that it has.
fn sort_subsets(row: Columns, edit by_count: [Mask]) {
  var words = [u16(0); word_columns + 1]
  for bit in 0..u32(16) { words[(row & bit).count_ones()] |= u16(1) << bit }
  for lane in 0..width {
    from_lane = (row & u32(lane << word_columns)).count_ones()
    for count, word in words { by_count[from_lane + count][lane] = word }
  }
}

// Returns where in the table each row's zeros would be if its factor gained 2 more. The next two
// masks are for gains of 1 and 0. A factor that can't reach zero is pointed at empty masks.
inline fn places(factors: Factors, gained: Gains) -> [u16; max_size] {
  var found = [u16(0); max_size]
  for row in 0..max_size {
    // However far a count is outside 0 to 9, no subset has it.
    missing = (-factors[row] - gained[row]).clamp(-1, mask_columns + margin)
    found[row] = u16(missing + i16(margin - 2 + row * masks_per_row))
  }

  found
}

// The terms that have a zero factor, and those that would even without any one asked row.
type Zeros { any_factor: Mask, hopeless: Mask }

inline fn Sieve.add_zeros(self, edit zeros: Zeros, row: Int, more: Mask) {
  for lane in 0..width {
    zeros.hopeless[lane] |= more[lane] & (zeros.any_factor[lane] | @unasked[row])
    zeros.any_factor[lane] |= more[lane]
  }
}

// Adds the zeros of the rows that have this pattern in the two columns that pick a step's mask.
inline fn Sieve.add_varying<pattern>(self, edit zeros: [Zeros; 4], at: [u16; max_size]) {
  for row in @starts[step_columns + pattern]..@starts[step_columns + pattern + 1] {
    nearby = @table[at[row]..Int(at[row]) + 3]
    for k in 0..4 {
      @add_zeros(edit zeros[k], row, nearby[2 - (k & pattern & 1) - (k & pattern) / 2])
    }
  }
}

// Passes on each mask's number and its zeros.
inline fn Sieve.each_mask(self, empty_factors: Factors, visit: fn(Int, Zeros)) {
  var factors = [Factor(0); max_size]
  for place, row in @order { factors[place] = empty_factors[row] }

  table = @table[..]
  steady = @starts[step_columns + 1]
  var zeros_before = [Zeros { any_factor: no_bits, hopeless: no_bits }; max_size + 1]
  for step, gained in @step_gains {
    at = places(factors, gained)
    first_changed = @starts[max(step_columns - step.trailing_zeros(), 0)]
    var shared = zeros_before[first_changed]
    for row in first_changed..steady {
      @add_zeros(edit shared, row, table[Int(at[row]) + 2])
      zeros_before[row + 1] = shared
    }

    var zeros = [shared; 4]
    @add_varying<1>(edit zeros, at)
    @add_varying<2>(edit zeros, at)
    @add_varying<3>(edit zeros, at)

    for k in 0..4 { visit(4 * step + k, zeros[k]) }
  }
}

inline fn without(mask: Mask, removed: Mask) -> Mask {
  var left = no_bits
  for lane in 0..width { left[lane] = mask[lane] & ~removed[lane] }
  left
}

// Finds the subsets whose terms aren't zero, given the factors of the empty one.
pub simd fn Sieve.sift(self, empty_factors: Factors, edit nonzero: Subsets) {
  var words = 0
  @each_mask(empty_factors, (number, zeros) => {
    words = nonzero.add_words(words, number, without(all_bits, zeros.any_factor))
  })

  nonzero.unpack(words)
}

// Also finds those whose only zero factor is an asked row's, since that row's pairs leave it out.
pub simd fn Sieve.sift_for_pairs(
  self,
  empty_factors: Factors,
  edit nonzero: Subsets,
  edit one_zero: Subsets,
) {
  var nonzero_words = 0, one_zero_words = 0
  @each_mask(empty_factors, (number, zeros) => {
    nonzero_words = nonzero.add_words(nonzero_words, number, without(all_bits, zeros.any_factor))
    one_zero_words =
      one_zero.add_words(one_zero_words, number, without(zeros.any_factor, zeros.hopeless))
  })

  nonzero.unpack(nonzero_words)
  one_zero.unpack(one_zero_words)
}

// A list of subsets of the sieve's columns, in no special order.
pub type Subsets {
  pub readonly count: Size = 0,
  pub readonly items: List<u16> = [],  // There's room after the last for a whole vector.
  // The words of the sieve's masks that have a bit set, and the subset of each one's first bit.
  words: List<u16> = List.filled(word_count + width, 0),
  firsts: List<u16> = List.filled(word_count + width, 0),
}

pub fn Subsets.new() -> Subsets {
  var subsets = Subsets {}
  subsets.items.reserve((1 << columns) + width)  // Growing would touch new memory each time.
  subsets
}

// Stores a mask's words after the first `stored`, and returns how many there are then.
inline fn Subsets.add_words(edit self, stored: Int, mask_number: Int, words: Mask) -> Int {
  var firsts = [u16(mask_number << mask_columns); width]
  for lane in 0..width { firsts[lane] |= u16(lane << word_columns) }
  @keep_nonzero(stored, words, firsts, width)
}

inline fn Subsets.keep_nonzero(
  edit self,
  stored: Int,
  words: Mask,
  firsts: Mask,
  used_lanes: Int,
) -> Int {
  selected = masks.bitmask_x32(lane => words[lane] != 0) & ((u64(1) << min(used_lanes, width)) - 1)
  _ = filters.append_selected_u16(firsts, selected, edit @firsts, stored)
  filters.append_selected_u16(words, selected, edit @words, stored)
}

// Turns the stored words into the list. Each round takes one bit from every word that has any left,
// so that no branch depends on a single word.
inline fn Subsets.unpack(edit self, stored: Int) {
  var left = stored, count = 0
  for _ in 0..1 << word_columns {
    if left == 0 { break }

    @items.grow_to(count + left + width, 0)
    var kept = 0
    for at in 0..left by width {
      var words = no_bits, firsts = no_bits, subsets = no_bits
      words.copy_from(@words[at..at + width])
      firsts.copy_from(@firsts[at..at + width])
      for lane in 0..width {
        below_first_bit = (words[lane] -% 1) & ~words[lane]
        subsets[lane] = firsts[lane] | u16(below_first_bit.count_ones())
        words[lane] &= words[lane] -% 1
      }

      @items[count + at..count + at + width].copy_from(subsets)
      kept = @keep_nonzero(kept, words, firsts, left - at)
    }

    count += left
    left = kept
  }

  @count = count
}
