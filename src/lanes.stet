// Exact integer arithmetic, on eight floats at a time. A float holds any integer up to 2^53, and
// vector units multiply floats far faster than they do 64-bit integers.
//
// The prover can't follow exact rounding, so the claims here and in the callers are about sizes
// alone: that with these constants, the numbers stay in the ranges where the floats are exact.
// Tests hold the floats to those ranges, with the worst values.
import ./primes { Prime }

pub const width = 8
pub const max_exact = 1 << 53
pub const exact_limit = F64(max_exact)

// Eight integers. It's up to the caller to keep each result within 2^53.
pub type Lanes = [F64; width]

pub const zeros: Lanes = [0.0; width]

pub inline fn times(a: Lanes, b: Lanes) -> Lanes {
  var product = zeros
  for lane in 0..width { product[lane] = a[lane] * b[lane] }
  product
}

pub inline fn add(edit sum: Lanes, more: Lanes) {
  for lane in 0..width { sum[lane] += more[lane] }
}

pub inline fn load(values: [F64], at: Int) -> Lanes {
  var loaded = zeros
  loaded.copy_from(values[at..at + width])
  loaded
}

pub inline fn quotients(value: F64, divisors: Lanes) -> Lanes {
  var divided = zeros
  for lane in 0..width { divided[lane] = value / divisors[lane] }
  divided
}

pub inline fn add_at(edit values: [F64], at: Int, more: Lanes) {
  var sum = load(values, at)
  add(edit sum, more)
  values[at..at + width].copy_from(sum)
}

pub fn to_int(value: F64) -> Int { value.to_int() else panic("a lane holds an integer") }

// Adds up the lanes.
pub fn total(values: Lanes) -> Int { values.sum(value => to_int(value)) }

// Floats near this one are 1 apart, so adding it and taking it away rounds to an integer.
const rounder = F64(3 << 51)

// Returns the multiple of 2^bits that's nearest to the product, and what's left. Both are exact if
// `can_split` is true of the product's size.
pub inline fn split_product<bits>(a: F64, b: F64) -> (F64, F64) {
  shift = rounder * F64(1 << bits)
  high = a.mul_add(b, shift) - shift
  (high, a.mul_add(b, -high))
}

pub spec fn can_split(size: Int, bits: Size) -> Bool { size < 1 << (bits + 51) }

// Reduces numbers under a prime, to remainders that may be negative. Each 2^42 in a number is worth
// only what the prime falls short of that, which may be negative too.
pub type Modulus { shortfall: F64 }  // As a share of 2^42.

pub fn Modulus.new(prime: Prime) -> Modulus {
  Modulus { shortfall: 1.0 - F64(prime) / F64(1 << primes.bits) }
}

// The largest size of what's left when a number of this size is reduced.
pub spec fn reduced_size(size: Int) -> Int {
  (1 << (primes.bits - 1)) + 17 + primes.max_gap * size / (1 << primes.bits)
}

pub spec fn can_reduce(size: Int) -> Bool {
  can_split(size, primes.bits) and reduced_size(size) <= max_exact
}

// `product` takes away the prime once for each of the nearest number of 2^42s.
pub proof fn reducing_leaves_little(number: i128, size: i128, units: i128, prime: Prime) {
  require -size <= number <= size
  require -(1 << primes.bits) <= 2 * (number - (units << primes.bits)) <= 1 << primes.bits
  claim -reduced_size(size) <= number - units * prime <= reduced_size(size)
}

// Returns the reduced product, which is exact if `can_reduce` is true of its size, as it is up to
// 2^89.
pub inline fn Modulus.product(self, a: F64, b: F64) -> F64 {
  (high, low) = split_product<primes.bits>(a, b)
  high.mul_add(@shortfall, low)
}

pub inline fn Modulus.remainder(self, value: F64) -> F64 { @product(value, 1.0) }

// Reduces a multiple of 2^42, up to `max_exact` of them, to a size of `long_reduced_size`.
pub inline fn Modulus.long_remainder(self, value: F64) -> F64 {
  unit = F64(1 << primes.bits)
  @remainder(value * (1.0 / unit)) * (@shortfall * unit)
}

pub spec fn long_reduced_size() -> Int { reduced_size(max_exact) * primes.max_gap }

pub inline fn Modulus.reduce(self, edit values: Lanes) {
  for lane in 0..width { values[lane] = @remainder(values[lane]) }
}

pub inline fn Modulus.times(self, a: Lanes, b: Lanes) -> Lanes {
  var product = zeros
  for lane in 0..width { product[lane] = @product(a[lane], b[lane]) }
  product
}
