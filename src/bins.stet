// Adds up, for each row and each column, the row's terms whose subsets have that column.
//
// Adding a term once for each of its columns would be slow. So the sieve's columns are cut into
// three fields, and a term goes into one bin for each: the one for its subset's pattern there. Only
// when the bins could be nearly full are they shared out among the columns, and reduced.
import ./lanes { Lanes, Modulus, add_at, load, width }
import ./matrix { Columns, max_size }

const field_count = 3

// Where each field starts, and where the last one ends.
const first_columns: [u16; 4] = [0, 6, 11, 16]
const first_bins: [u16; 4] = [0, 64, 96, 128]

type Stride = u16 where it <= max_size
pub type Row = u16 where it < max_size

// Each of the lists has `stride` numbers for each bin or column, which is one for each row.
pub type Bins {
  moduli: List<Modulus>,
  stride: Stride,
  bins: List<F64> = [],
  load: F64 = 0.0,          // The sum of the terms' sizes, which no sum of bins can exceed.
  walked: Columns = 0,      // The columns beyond the sieve's that new terms' subsets have.
  settled: List<F64> = [],  // The terms that `by_column` has for those columns already.
  by_column: List<F64> = [],
  remainders: List<List<F64>> = [],  // By column, under each prime, of the terms that were emptied.
}

pub fn Bins.new(moduli: [Modulus], rows: Size) -> Bins {
  Bins { moduli, stride: Stride(rows.round_up(width)) }
}

// This has to come before terms are added, with the sum of their sizes in any one row.
pub inline fn Bins.make_room(edit self, sizes: F64) {
  if @bins.is_empty() { @allocate() }
  if @load > lanes.exact_limit - sizes { @empty() }
  @load += sizes
}

// Many bins never get a term, so their memory is left until one comes.
fn Bins.allocate(edit self) {
  @bins = List.filled(first_bins[field_count] * @stride, 0.0)
  @settled = List.filled(@stride, 0.0)
  @by_column = List.filled(max_size * @stride, 0.0)
  @remainders = List.filled(@moduli.size, @by_column)
}

inline fn bin_start(subset: u16, field: Int, stride: Stride) -> u16 {
  pattern = (subset >> first_columns[field]) & (first_bins[field + 1] - first_bins[field] - 1)
  (first_bins[field] + pattern) * stride
}

// Adds each term to one row.
pub inline fn Bins.add_each<n>(edit self, subsets: [u16; n], rows: [Row; n], terms: [F64]) {
  require terms.size <= n

  var places = [[u16(0); n]; field_count]
  for field in 0..field_count {
    for k in 0..n {
      places[field][k] = bin_start(subsets[k], field, @stride) + rows[k]
    }
  }

  edit bins = @bins[..]
  for k, term in terms {
    for field in 0..field_count { bins[places[field][k]] += term }
  }
}

// Adds one subset's term for each row.
pub inline fn Bins.add_to_rows<n>(edit self, subset: u16, terms: [Lanes; n]) {
  for field in 0..field_count {
    start = Int(bin_start(subset, field, @stride))
    edit bin = @bins[start..start + n * width]
    for k in 0..n { add_at(edit bin, k * width, terms[k]) }
  }
}

// Gives the latest terms to the walked columns that they had, and says which the next ones have.
pub simd fn Bins.move_to(edit self, walked: Columns) {
  for row in 0..@settled.size by width {
    var all = lanes.zeros, latest = lanes.zeros
    for bin in first_bins[field_count - 1]..first_bins[field_count] {
      lanes.add(edit all, load(@bins, bin * @stride + row))
    }

    settled = load(@settled, row)
    for k in 0..width { latest[k] = all[k] - settled[k] }
    @settled[row..row + width].copy_from(all)

    matrix.each_column(@walked, column => add_at(edit @by_column, column * @stride + row, latest))
  }

  @walked = walked
}

// Moves all that the bins hold into the remainders.
pub simd fn Bins.empty(edit self) {
  if @bins.is_empty() { return }

  @move_to(@walked)
  for field in 0..field_count {
    // The upper half of the bins have the field's last column, and are then folded into the rest.
    edit bins = @bins[first_bins[field] * @stride..]
    for column in reverse first_columns[field]..first_columns[field + 1] {
      half = Int(@stride) << (column - first_columns[field])
      for row in 0..Int(@stride) by width {
        var with_column = lanes.zeros
        for at in row..half by @stride {
          lanes.add(edit with_column, load(bins, half + at))
          add_at(edit bins, at, load(bins, half + at))
        }

        add_at(edit @by_column, column * @stride + row, with_column)
      }
    }
  }

  for k, modulus in @moduli {
    for at, edit remainder in @remainders[k] {
      remainder = modulus.remainder(remainder + modulus.remainder(@by_column[at]))
    }
  }

  @bins.fill(0.0)
  @settled.fill(0.0)
  @by_column.fill(0.0)
  @load = 0.0
}

// Returns the sum under prime number `k`, of the terms that have been emptied.
pub inline fn Bins.sum(self, k: Int, row: Int, column: Int) -> F64 {
  if @bins.is_empty() { 0.0 } else { @remainders[k][column * @stride + row] }
}
