// Exact integer arithmetic, on eight floats at a time. A float holds any integer up to 2^53, and
// vector units multiply floats far faster than they do 64-bit integers.
import ./primes { Prime }

pub const width = 8
pub const exact_limit = F64(1 << 53)

// Eight integers. It's up to the caller to keep each result within 2^53.
pub type Lanes = [F64; width]

pub const zeros: Lanes = [0.0; width]

pub inline fn times(a: Lanes, b: Lanes) -> Lanes {
  var product = zeros
  for lane in 0..width { product[lane] = a[lane] * b[lane] }
  product
}

pub inline fn add(edit sum: Lanes, more: Lanes) {
  for lane in 0..width { sum[lane] += more[lane] }
}

pub inline fn load(values: [F64], at: Int) -> Lanes {
  var loaded = zeros
  loaded.copy_from(values[at..at + width])
  loaded
}

pub inline fn quotients(value: F64, divisors: Lanes) -> Lanes {
  var divided = zeros
  for lane in 0..width { divided[lane] = value / divisors[lane] }
  divided
}

pub inline fn add_at(edit values: [F64], at: Int, more: Lanes) {
  var sum = load(values, at)
  add(edit sum, more)
  values[at..at + width].copy_from(sum)
}

pub fn to_int(value: F64) -> Int { value.to_int() else panic("a lane holds an integer") }

// Adds up the lanes.
pub fn total(values: Lanes) -> Int { values.sum(value => to_int(value)) }

// Returns the multiple of 2^bits that's nearest to the product, and what's left. Both are exact for
// a product below 2^(bits + 51).
pub inline fn split_product<bits>(a: F64, b: F64) -> (F64, F64) {
  shift = rounder * F64(1 << bits)
  high = a.mul_add(b, shift) - shift
  (high, a.mul_add(b, -high))
}

// Reduces numbers by subtracting the nearest multiple of a prime, so a remainder may be negative.
// Its size is at most half the prime, plus 2^-52 of the number that was reduced.
pub type Modulus { prime: F64, reciprocal: F64 }

pub fn Modulus.new(prime: Prime) -> Modulus {
  Modulus { prime: F64(prime), reciprocal: 1.0 / F64(prime) }
}

// Floats near this one are 1 apart, so adding it and taking it away rounds to an integer.
const rounder = F64(3 << 51)

pub inline fn Modulus.remainder(self, value: F64) -> F64 {
  quotient = value.mul_add(@reciprocal, rounder) - rounder
  quotient.mul_add(-@prime, value)
}

pub inline fn Modulus.reduce(self, edit values: Lanes) {
  for lane in 0..width { values[lane] = @remainder(values[lane]) }
}

// Returns the reduced product, which is exact for factors up to 2^40.
pub inline fn Modulus.product(self, a: F64, b: F64) -> F64 {
  rounded = a * b
  rounding_error = a.mul_add(b, -rounded)  // A fused multiply-add finds this exactly.
  @remainder(rounded) + rounding_error
}

pub inline fn Modulus.times(self, a: Lanes, b: Lanes) -> Lanes {
  var product = zeros
  for lane in 0..width { product[lane] = @product(a[lane], b[lane]) }
  product
}
