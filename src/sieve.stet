// Finds the terms of Ryser's sum that aren't zero, with a bit for each term.
//
// A term belongs to a subset of the columns, and has a factor for each row, which grows by one for
// each of the row's columns in the subset. The sieve tries all subsets of the first 16 columns:
// - Nine of them pick a bit of a 512-bit mask, and a table has the mask of each row's zeros.
// - Two pick one of the four masks that are worked on together.
// - Five count the steps of a loop, in which a row is only looked up again if its factor changes.
import masks
import cpu/filters
import ./matrix { Columns, max_size }

pub const columns = 16
pub const width = 32

const word_columns = 4
const mask_columns = 9
const first_step_column = mask_columns + 2
const step_columns = columns - first_step_column
const word_count = 1 << (columns - word_columns)

type Mask = [u16; width]
const no_bits: Mask = [u16(0); width]

// A row has a mask for each count of its columns from 0 to 9, and three empty ones on either side.
const margin = 3
const masks_per_row = mask_columns + 1 + margin

// A number for each row.
pub type Factors = [i16; max_size]

// What each row's factor gains from a subset of the columns.
pub fn gains(rows: [Columns], subset: Columns) -> Factors {
  var counts = [i16(0); max_size]
  for row, allowed in rows { counts[row] = i16((allowed & subset).count_ones()) }
  counts
}

// Returns the columns in the order that suits the sieve. Those that change most often are picked to
// be in the fewest rows between them.
pub fn order_columns(rows: [Columns]) -> List<Int> {
  require columns <= rows.size <= max_size

  var others = List.filled_by(rows.size, column => column), picked = List<Int>()
  var untouched = copy rows
  for _ in mask_columns..columns {
    rarest = others.find_min_by(column => untouched.count(row => matrix.has(row, column)))
      else panic("there are more columns than are picked")
    column = others.remove(rarest)
    picked.push(column)
    untouched.retain(row => not matrix.has(row, column))
  }

  others[..mask_columns] + picked + others[mask_columns..]
}

pub type Sieve {
  // The rows, from those that change least often to those that change most. The other fields list
  // rows in this order.
  order: List<Size>,
  starts: [RowCount; last_rank + 2],  // Where the rows of each rank start.
  table: List<Mask>,
  step_gains: List<Factors>,
}

type RowCount = Int where 0 <= it <= max_size

const last_rank = step_columns + 3

// Ranks a row by the first of the steps' columns that it has, from 0 if it has none. The last three
// ranks are for rows that differ among a step's four masks.
fn rank(row: Columns) -> Int {
  within_step = Int((row >> mask_columns) & 3)
  if within_step != 0 { return step_columns + within_step }
  max(step_columns - (row >> first_step_column).trailing_zeros(), 0)
}

pub fn Sieve.new(rows: [Columns]) -> Sieve {
  require rows.size <= max_size

  order = List.filled_by(rows.size, row => Size(row)).sorted_by(row => rank(rows[row]))
  sorted = order.map(row => rows[row])
  var starts = [RowCount(0); last_rank + 2]
  for least, edit start in starts { start = rows.count(row => rank(row) < least) }

  var table = List.filled(margin + rows.size * masks_per_row, no_bits)
  for place, row in sorted {
    sort_subsets(row, edit table[margin + place * masks_per_row..])
  }

  step_gains = List.filled_by(1 << step_columns, k => gains(sorted, u32(k << first_step_column)))
  Sieve { order, starts, table, step_gains }
}

// Sets each subset's bit in the mask for the number of the row's columns that it has.
fn sort_subsets(row: Columns, edit by_count: [Mask]) {
  var words = [u16(0); word_columns + 1]
  for bit in 0..u32(16) { words[(row & bit).count_ones()] |= u16(1) << bit }
  for lane in 0..width {
    from_lane = (row & u32(lane << word_columns)).count_ones()
    for count, word in words { by_count[from_lane + count][lane] = word }
  }
}

// Returns where in the table each row's zeros would be if its factor gained 2 more. The next two
// masks are for gains of 1 and 0. A factor that can't reach zero is pointed at empty masks.
inline fn places(factors: Factors, gained: Factors) -> [u16; max_size] {
  var found = [u16(0); max_size]
  for row in 0..max_size {
    missing = (0 -% factors[row] -% gained[row]).clamp(-1, mask_columns + margin)
    found[row] = u16.wrap(missing +% i16(margin - 2 + row * masks_per_row))
  }

  found
}

inline fn add_zeros(edit zeros: Mask, more: Mask) {
  for lane in 0..width { zeros[lane] |= more[lane] }
}

// Adds the zeros of the rows that have this pattern in the two columns that pick a step's mask.
inline fn Sieve.add_varying<pattern>(self, edit zeros: [Mask; 4], at: [u16; max_size]) {
  for row in @starts[step_columns + pattern]..@starts[step_columns + pattern + 1] {
    nearby = @table[at[row]..Int(at[row]) + 3]
    for k in 0..4 {
      add_zeros(edit zeros[k], nearby[2 - (k & pattern & 1) - (k & pattern) / 2])
    }
  }
}

// Finds the subsets whose terms aren't zero, given the factors of the empty one.
pub simd fn Sieve.sift(self, empty_factors: Factors, edit nonzero: Subsets) {
  var factors = [i16(0); max_size]
  for place, row in @order { factors[place] = empty_factors[row] }

  table = @table[..]
  steady = @starts[step_columns + 1]
  var zeros_before = [no_bits; max_size + 1], found = 0
  for step, gained in @step_gains {
    at = places(factors, gained)
    first_changed = @starts[max(step_columns - step.trailing_zeros(), 0)]
    var shared = zeros_before[first_changed]
    for row in first_changed..steady {
      add_zeros(edit shared, table[Int(at[row]) + 2])
      zeros_before[row + 1] = shared
    }

    var zeros = [shared; 4]
    @add_varying<1>(edit zeros, at)
    @add_varying<2>(edit zeros, at)
    @add_varying<3>(edit zeros, at)

    for k in 0..4 {
      var left = no_bits
      for lane in 0..width { left[lane] = ~zeros[k][lane] }
      found = nonzero.add_words(found, 4 * step + k, left)
    }
  }

  nonzero.unpack(found)
}

// A list of subsets of the sieve's columns, in no special order.
pub type Subsets {
  pub readonly count: Size = 0,
  pub readonly items: List<u16> = [],  // There's room after the last for a whole vector.
  // The words of the sieve's masks that have a bit set, and the subset of each one's first bit.
  words: [u16; word_count + width] = [u16(0); word_count + width],
  firsts: [u16; word_count + width] = [u16(0); word_count + width],
}

pub fn Subsets.new() -> Subsets { Subsets {} }

// Stores a mask's words after the first `stored`, and returns how many there are then.
inline fn Subsets.add_words(edit self, stored: Int, mask_number: Int, words: Mask) -> Int {
  var firsts = [u16(mask_number << mask_columns); width]
  for lane in 0..width { firsts[lane] |= u16(lane << word_columns) }
  @keep_nonzero(stored, words, firsts, width)
}

inline fn Subsets.keep_nonzero(
  edit self,
  stored: Int,
  words: Mask,
  firsts: Mask,
  used_lanes: Int,
) -> Int {
  selected = masks.bitmask_x32(lane => words[lane] != 0) & ((u64(1) << min(used_lanes, width)) - 1)
  _ = filters.append_selected_u16(firsts, selected, edit @firsts, stored)
  filters.append_selected_u16(words, selected, edit @words, stored)
}

// Turns the stored words into the list. Each round takes one bit from every word that has any left,
// so that no branch depends on a single word.
inline fn Subsets.unpack(edit self, stored: Int) {
  var left = stored, count = 0
  for _ in 0..1 << word_columns {
    if left == 0 { break }

    @items.grow_to(count + left + width, 0)
    var kept = 0
    for at in 0..left by width {
      var words = no_bits, firsts = no_bits, subsets = no_bits
      words.copy_from(@words[at..at + width])
      firsts.copy_from(@firsts[at..at + width])
      for lane in 0..width {
        below_first_bit = (words[lane] -% 1) & ~words[lane]
        subsets[lane] = firsts[lane] | u16(below_first_bit.count_ones())
        words[lane] &= words[lane] -% 1
      }

      @items[count + at..count + at + width].copy_from(subsets)
      kept = @keep_nonzero(kept, words, firsts, left - at)
    }

    count += left
    left = kept
  }

  @count = count
}
