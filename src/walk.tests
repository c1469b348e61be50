import random
import ./matrix { Matrix }
import ./plain { Sample, rows_where }

fn check_sums(rows: List<List<Bool>>, asked_count: Size) {
  found = evaluate(Matrix { rows }.bit_rows(), asked_count, plain.every_prime)
  plain.expect_remainders(rows, asked_count, plain.every_prime, found)
}

test "the alternating sum gives the plain counts" (sample: Sample, pick: u8) {
  check_sums(sample.rows(), pick % (sample.size + 1))
}

test "it gives the total at each size" {
  var rng = random.new(1)
  check_sums(rows_where(each(0..=13), (_, _) => rng.below(10) < 8), 0)
}

test "it adds up many steps, and several parts" {
  // People in a row, who may each stay or swap with a neighbor.
  check_sums(rows_where(each(17, 20, 26), (person, task) => (person - task).abs() <= 1), 0)
}

test "each pair's count is right across many steps, and several parts" {
  var rng = random.new(3)
  rows =
    rows_where(each(20, 22), (person, task) => (person - task).abs() <= 2 and rng.below(10) < 9)
  expect plain.count_draws(rows) > 1000
  check_sums(rows, rows.size)
}

// One term, straight from the formula, and perhaps without one row's factor.
fn Walk.plain_term(self, subset: Columns, prime: Prime, without: Int? = none) -> Int {
  var term = if (@rows.size - subset.count_ones()) % 2 == 0 { 1 } else { -1 }
  for row, allowed in @rows {
    if term == 0 { break }
    if row != without {
      term = term * ((allowed & subset).count_ones() + @empty_factors[row]) % prime
    }
  }

  term
}

// A whole sum takes too long at these sizes, so this takes two steps. The first ones through a
// dense matrix have the largest terms that there can be, and fill the bins many times.
test "steps through a large matrix add up the formula's terms" {
  var rng = random.new(2)
  (size, tenths, first) = each((17, 10, 0), (24, 7, 123), (25, 9, 1), (32, 4, 4095), (32, 10, 0))
  rows = Matrix { rows: rows_where(size, (_, _) => rng.below(10) < tenths) }.bit_rows()
  walk = Walk(rows, size)
  prime = primes.all[2]
  found = walk.sum_steps(first, 2, primes.all)[2]

  subsets = List.filled_by(2 << 16, k => walked_subset(first + (k >> 16)) | u32(k & 0xffff))
  total = subsets.sum(subset => walk.plain_term(subset, prime))
  expect (found.total - total) % prime == 0
  expect (Walk { ..walk, asked_count: 0 }.sum_steps(first, 2, [prime])[0].total - total) % prime
    == 0

  // A column from each of the bins' fields, and the first and last walked ones.
  for (row, column) in [(0, 1), (size - 1, 6), (9, 15), (size - 4, 16), (6, size - 1)] {
    expected = subsets
      .filter(subset => matrix.has(subset, column))
      .sum(subset => walk.plain_term(subset, prime, without: row))
    expect (found.pairs[row][walk.column_order[column]] - expected) % prime == 0
  }
}

// The terms of a real walk have mixed signs and sizes, so their sums stay far below the limits. The
// tests below add the same term again and again.
type NearLargestBlock = Int where 850_000_000_000 <= it <= 852_891_037_441  // That's 31^8.

test "chunks of the largest terms add up exactly" (blocks: [NearLargestBlock; max_blocks]) {
  var chunk = Chunk { count: chunk_size }
  for block, product in blocks { chunk.products[block].fill(F64(product)) }

  var totals = List.filled(plain.every_prime.size, lanes.zeros)
  for _ in 0..3 {
    chunk.add_terms(plain.every_prime.map(prime => Modulus(prime)), edit totals)
  }

  for k, prime in plain.every_prime {
    var expected: i128 = 3 * chunk_size
    for product in blocks { expected = expected * product % prime }
    expect (expected - lanes.total(totals[k])) % prime == 0
  }
}

// Odd factors whose two halves multiply to just below these powers of two. The first is the sign.
fn factors_for(half_bits: [Int; 2], sign: Int, edit rng: random.Rng) -> Factors {
  var factors = [Factor(1); max_size]
  factors[0] = Factor(sign)
  for half, bits in half_bits {
    var room = i128(1) << bits
    for edit factor in factors[16 * half + 1..16 * half + 16] {
      size = Int(min(31 - 2 * rng.below(4), max(room - 1, 1))) | 1
      factor = Factor(-size)
      room /= size
    }
  }

  factors
}

fn product_of(factors: [Factor], prime: Int) -> Int {
  var product = 1
  for factor in factors { product = product * factor % prime }
  product
}

const repeats = 12

test "the pairs' sums are exact for terms on each side of the digits' limits" {
  var rng = random.new(each(0..2))
  half_bits = each(
    [21, 21],
    [22, 22],
    [23, 23],
    [30, 30],
    [44, 45],
    [45, 45],
    [46, 46],
    [50, 50],
    [53, 36],
    [36, 53],
    [56, 30],
    [30, 56],
    [70, 70],
  )
  factors = factors_for(half_bits, each(1, -1), edit rng)
  var chunk = Chunk { count: chunk_size, subsets: [u16(1); chunk_size] }
  for block in 0..max_blocks {
    chunk.products[block].fill(F64(product_of(factors.chunk(block, block_rows), 1 << 53)))
  }

  prime = primes.all[2]
  columns = List.filled_by(max_size, column => column)
  var one_zero = PairSums([Modulus(prime)], 1), nonzero = PairSums([Modulus(prime)], 2)
  for _ in 0..repeats {
    one_zero.add_one_zero(chunk)
    nonzero.add_nonzero(chunk, Position { subset: 0, factors })
  }

  // Leaving out a row's factor is the same as having a 1 there.
  sum = repeats * chunk_size * product_of(factors, prime)
  expect (one_zero.finish(columns)[0][0][0] - sum) % prime == 0
  for row, found in nonzero.finish(columns)[0] {
    expect (found[0] * factors[row] - sum) % prime == 0
  }
}
