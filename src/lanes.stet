// Exact integer arithmetic, on eight floats at a time. A float holds any integer up to 2^53, and
// vector units multiply floats far faster than they do 64-bit integers.
import ./primes { Prime }

pub const width = 8

// Eight integers. It's up to the caller to keep each result within 2^53.
pub type Lanes = [F64; width]

pub const zeros: Lanes = [0.0; width]

pub inline fn times(a: Lanes, b: Lanes) -> Lanes {
  var product = zeros
  for lane in 0..width { product[lane] = a[lane] * b[lane] }
  product
}

pub inline fn add(edit sum: Lanes, more: Lanes) {
  for lane in 0..width { sum[lane] += more[lane] }
}

pub inline fn add_product(edit sum: Lanes, a: Lanes, b: Lanes) {
  for lane in 0..width { sum[lane] = a[lane].mul_add(b[lane], sum[lane]) }
}

// Adds up the lanes.
pub fn total(values: Lanes) -> Int {
  var sum = 0
  for value in values { sum += value.to_int() else panic("a lane holds an integer") }
  sum
}

// Reduces numbers by subtracting the nearest multiple of a prime, so a remainder may be negative.
// Its size is at most half the prime, plus 2^-52 of the number that was reduced.
pub type Modulus { prime: F64, reciprocal: F64 }

pub fn Modulus.new(prime: Prime) -> Modulus {
  Modulus { prime: F64(prime), reciprocal: 1.0 / F64(prime) }
}

// Floats near this one are 1 apart, so adding it and taking it away rounds to an integer.
const rounder = F64(3 << 51)

inline fn Modulus.remainder(self, value: F64) -> F64 {
  quotient = value.mul_add(@reciprocal, rounder) - rounder
  quotient.mul_add(-@prime, value)
}

pub inline fn Modulus.reduce(self, edit values: Lanes) {
  for lane in 0..width { values[lane] = @remainder(values[lane]) }
}

// Returns the reduced product, which is exact for factors up to 2^40.
pub inline fn Modulus.times(self, a: Lanes, b: Lanes) -> Lanes {
  var product = zeros
  for lane in 0..width {
    rounded = a[lane] * b[lane]
    rounding_error = a[lane].mul_add(b[lane], -rounded)  // A fused multiply-add finds this exactly.
    product[lane] = @remainder(rounded) + rounding_error
  }

  product
}
