// Exact integer arithmetic, on eight floats at a time. A float holds any integer up to 2^53, and
// vector units multiply floats far faster than they do 64-bit integers.
import ./primes { Prime }

pub const width = 8
pub const exact_limit = F64(1 << 53)

// Eight integers. It's up to the caller to keep each result within 2^53.
pub type Lanes = [F64; width]

pub const zeros: Lanes = [0.0; width]

pub inline fn times(a: Lanes, b: Lanes) -> Lanes {
  var product = zeros
  for lane in 0..width { product[lane] = a[lane] * b[lane] }
  product
}

pub inline fn add(edit sum: Lanes, more: Lanes) {
  for lane in 0..width { sum[lane] += more[lane] }
}

pub inline fn load(values: [F64], at: Int) -> Lanes {
  var loaded = zeros
  loaded.copy_from(values[at..at + width])
  loaded
}

pub inline fn quotients(value: F64, divisors: Lanes) -> Lanes {
  var divided = zeros
  for lane in 0..width { divided[lane] = value / divisors[lane] }
  divided
}

pub inline fn add_at(edit values: [F64], at: Int, more: Lanes) {
  var sum = load(values, at)
  add(edit sum, more)
  values[at..at + width].copy_from(sum)
}

pub fn to_int(value: F64) -> Int { value.to_int() else panic("a lane holds an integer") }

// Adds up the lanes.
pub fn total(values: Lanes) -> Int { values.sum(value => to_int(value)) }

// Floats near this one are 1 apart, so adding it and taking it away rounds to an integer.
const rounder = F64(3 << 51)

// Returns the multiple of 2^bits that's nearest to the product, and what's left. Both are exact for
// a product below 2^(bits + 51).
pub inline fn split_product<bits>(a: F64, b: F64) -> (F64, F64) {
  shift = rounder * F64(1 << bits)
  high = a.mul_add(b, shift) - shift
  (high, a.mul_add(b, -high))
}

// Reduces numbers under a prime, to remainders that may be negative. Each 2^42 in a number is worth
// only what the prime falls short of that, which may be negative, so a remainder's size is at most
// 2^41 + 17, plus 33 for each 2^42.
pub type Modulus { shortfall: F64 }  // As a share of 2^42.

pub fn Modulus.new(prime: Prime) -> Modulus {
  Modulus { shortfall: 1.0 - F64(prime) / F64(1 << primes.bits) }
}

// Returns the reduced product, which is exact for a product up to 2^89.
pub inline fn Modulus.product(self, a: F64, b: F64) -> F64 {
  (high, low) = split_product<primes.bits>(a, b)
  high.mul_add(@shortfall, low)
}

pub inline fn Modulus.remainder(self, value: F64) -> F64 { @product(value, 1.0) }

// Reduces a multiple of 2^42, up to 2^95, to below 2^47.
pub inline fn Modulus.long_remainder(self, value: F64) -> F64 {
  unit = F64(1 << primes.bits)
  @remainder(value * (1.0 / unit)) * (@shortfall * unit)
}

pub inline fn Modulus.reduce(self, edit values: Lanes) {
  for lane in 0..width { values[lane] = @remainder(values[lane]) }
}

pub inline fn Modulus.times(self, a: Lanes, b: Lanes) -> Lanes {
  var product = zeros
  for lane in 0..width { product[lane] = @product(a[lane], b[lane]) }
  product
}
