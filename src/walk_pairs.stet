// The counts of some rows' pairs, from the same walk.
//
// A pair's count is the sum of the terms whose subsets have its column, each without its row's
// factor. So a term that isn't zero counts for every row, and one with a single zero factor counts
// for just that factor's row.
part of walk

// Binning a term under each prime would be slow. So it's binned once, as one or two digits in this
// base, and the bins' sums are reduced under each prime. Only a term that's too long for two digits
// is multiplied out under each prime.
const digit_bits = 45
const digit_base = F64(1 << digit_bits)

// A term of two digits can be split, empty bins have room for a whole chunk's low digits, and the
// bins' high digits can be multiplied back up.
pub proof fn digits_stay_exact() {
  claim lanes.can_split(1 << (2 * digit_bits), digit_bits)
  claim chunk_size * (1 << (digit_bits - 1)) <= lanes.max_exact
  claim lanes.can_reduce(lanes.reduced_size(lanes.max_exact) * lanes.reduced_size(1 << digit_bits))
}

type PairSums {
  asked_count: Size,
  moduli: List<Modulus>,
  low: Bins,
  high: Bins,
  too_long: List<Bins>,                               // For each prime.
  low_digits: [F64; chunk_size] = [0.0; chunk_size],  // Those of a chunk that are yet to be binned.
}

fn PairSums.new(moduli: [Modulus], asked_count: Size) -> PairSums {
  too_long = moduli.map(modulus => Bins([modulus], asked_count))
  PairSums {
    asked_count,
    moduli,
    low: Bins(moduli, asked_count),
    high: Bins(moduli, asked_count),
    too_long,
  }
}

fn PairSums.move_to(edit self, walked: Columns) {
  @low.move_to(walked)
  @high.move_to(walked)
  for edit under_prime in @too_long { under_prime.move_to(walked) }
}

// A term is the product of these two.
inline fn Chunk.halves(self, at: Int) -> [F64; 2] {
  [@products[0][at] * @products[1][at], @products[2][at] * @products[3][at]]
}

// A half that's below 2^53 is exact, since rounding never takes a larger one below that.
inline fn fits_two_digits(halves: [F64; 2]) -> Bool {
  halves[0].abs() < lanes.exact_limit
    and halves[1].abs() < lanes.exact_limit
    and (halves[0] * halves[1]).abs() < digit_base * digit_base
}

// Works out the low digits of the chunk's terms, and returns a bit for each term that has more.
inline fn PairSums.find_low_digits(edit self, chunk: Chunk) -> [u8; chunk_size / lanes.width] {
  var longer = [u8(0); chunk_size / lanes.width], sizes = lanes.zeros
  for at in 0..chunk.count by lanes.width {
    var high = lanes.zeros, low = lanes.zeros, bits: u8 = 0
    first = lanes.times(lanes.load(chunk.products[0], at), lanes.load(chunk.products[1], at))
    second = lanes.times(lanes.load(chunk.products[2], at), lanes.load(chunk.products[3], at))
    for lane in 0..lanes.width {
      (high[lane], low[lane]) = lanes.split_product<digit_bits>(first[lane], second[lane])
      sizes[lane] += if high[lane] == 0.0 { low[lane].abs() } else { digit_base / 2.0 }
    }

    for lane in 0..lanes.width {
      bits |= if high[lane] == 0.0 { 0 } else { u8(1) << lane }
    }

    longer[at / lanes.width] = bits
    @low_digits[at..at + lanes.width].copy_from(low)
  }

  @low.make_room(sizes.sum())
  longer
}

inline fn each_bit(bits: [u8], visit: fn(Int)) {
  var first = 0
  while first < 8 * bits.size {
    var left = bits.load_le64(first / 8)
    while left != 0 {
      visit(first + left.trailing_zeros())
      left &= left - 1
    }

    first += 64
  }
}

// Adds a term of any size to a row, divided by the row's factor.
simd fn PairSums.add_too_long(edit self, chunk: Chunk, at: Int, row: Row, factor: F64) {
  for k, modulus in @moduli {
    var term = 1.0
    for block, products in chunk.products {
      term = modulus.product(
        term,
        if block == row / block_rows { products[at] / factor } else { products[at] },
      )
    }

    @too_long[k].make_room(term.abs())
    @too_long[k].add_each([chunk.subsets[at]], [row], [term])
  }
}

// Adds each term to the one row whose factor was zero.
simd fn PairSums.add_one_zero(edit self, chunk: Chunk) {
  // The compiler gives `add_to_blocks` a version for AVX-512 by itself, but this gets one only by
  // asking. Without it, all the pairs of a scattered group of 32 take about a tenth longer.
  simd512.enable()
  each_bit(@find_low_digits(chunk), at => {
    halves = chunk.halves(at)
    if fits_two_digits(halves) {
      high = lanes.split_product<digit_bits>(halves[0], halves[1]).0 / digit_base
      @high.make_room(high.abs())
      @high.add_each([chunk.subsets[at]], [chunk.zero_rows[at]], [high])
    } else {
      @low_digits[at] = 0.0
      @add_too_long(chunk, at, chunk.zero_rows[at], 1.0)
    }
  })

  for at in 0..chunk.count by sieve.width {
    var rows = [Row(0); sieve.width]
    rows.copy_from(chunk.zero_rows[at..at + sieve.width])
    @low.add_each(
      batch_at(chunk.subsets, at),
      rows,
      @low_digits[at..min(at + sieve.width, chunk.count)],
    )
  }
}

// Adds each term to every asked row, divided by that row's factor.
fn PairSums.add_nonzero(edit self, chunk: Chunk, position: Position) {
  match @asked_count.ceil_div(block_rows) {
    1 => @add_to_blocks<1>(chunk, position)
    2 => @add_to_blocks<2>(chunk, position)
    3 => @add_to_blocks<3>(chunk, position)
    else => @add_to_blocks<max_blocks>(chunk, position)
  }
}

simd fn PairSums.add_to_blocks<blocks>(edit self, chunk: Chunk, position: Position) {
  each_bit(@find_low_digits(chunk), at => {
    @low_digits[at] = 0.0
    factors = position.factors_with(chunk.subsets[at])
    if fits_two_digits(chunk.halves(at)) {
      @add_two_digits<blocks>(chunk.subsets[at], chunk.halves(at), factors)
    } else {
      for row in 0..@asked_count {
        @add_too_long(chunk, at, Row(row), factors[row / block_rows][row % block_rows])
      }
    }
  })

  for at, subset in chunk.subsets[..chunk.count] {
    @low.add_to_rows(subset, divide_by_each<blocks>(@low_digits[at], position.factors_with(subset)))
  }
}

// Every row's factor, by block, if this subset of the sieve's columns is added.
inline fn Position.factors_with(self, subset: u16) -> [Lanes; max_blocks] {
  var factors = [i16(0); max_size]
  for row in 0..max_size {
    factors[row] = @factors[row] + i16((@sieved_rows[row] & subset).count_ones())
  }

  to_floats(lane => i32(factors[lane]))
}

// Divides a term by each of its factors. One division takes out a row of every block, and then the
// other blocks' rows are multiplied back in.
inline fn divide_by_each<blocks>(term: F64, factors: [Lanes; max_blocks]) -> [Lanes; blocks] {
  var up_to = [factors[0]; blocks], divided = [lanes.zeros; blocks]
  for block in 1..blocks { up_to[block] = lanes.times(up_to[block - 1], factors[block]) }

  divided[0] = lanes.quotients(term, up_to[blocks - 1])
  for done in 1..blocks {
    divided[blocks - done] = lanes.times(divided[0], up_to[blocks - done - 1])
    divided[0] = lanes.times(divided[0], factors[blocks - done])
  }

  divided
}

// A row's own half of the term is divided exactly, and then multiplied by the other half.
inline fn PairSums.add_two_digits<blocks>(
  edit self,
  subset: u16,
  halves: [F64; 2],
  factors: [Lanes; max_blocks],
) {
  var high = [lanes.zeros; blocks], low = [lanes.zeros; blocks]
  for block in 0..blocks {
    own = lanes.quotients(halves[block / 2], factors[block])
    for row in 0..block_rows {
      (high[block][row], low[block][row]) =
        lanes.split_product<digit_bits>(own[row], halves[1 - block / 2])
      high[block][row] *= 1.0 / digit_base
    }
  }

  @high.make_room((halves[0] * halves[1]).abs() / digit_base + 2.0)
  @high.add_to_rows(subset, high)
  @low.add_to_rows(subset, low)
}

// Returns, under each prime, each asked row's sums for the matrix's columns.
simd fn PairSums.finish(edit self, column_order: [Int]) -> List<List<[Int; max_size]>> {
  @low.empty()
  @high.empty()
  var found = List.filled(@moduli.size, List.filled(@asked_count, [0; max_size]))
  for k, modulus in @moduli {
    @too_long[k].empty()
    for place, column in column_order {
      for row in 0..@asked_count {
        high = modulus.product(@high.sum(k, row, place), modulus.remainder(digit_base))
        found[k][row][column] =
          lanes.to_int(high + @low.sum(k, row, place) + @too_long[k].sum(0, row, place))
      }
    }
  }

  found
}
