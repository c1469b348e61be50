import ./plain

type Factor = Int where -(1 << 44) <= it <= 1 << 44
type Exact = Int where -(1 << 53) <= it <= 1 << 53

// Checks that every lane is a small number with the right remainder.
fn expect_reduced(found: Lanes, exact: i128, prime: Prime) {
  for value in found {
    whole = value.to_int() else panic("not a number")
    expect F64(whole) == value and (exact - whole) % prime == 0
    expect whole.abs() <= (1 << 41) + 17 + ((33 * exact.abs()) >> 42)
  }
}

fn check_product(a: Factor, b: Factor, prime: Prime) {
  expect_reduced(Modulus(prime).times([F64(a); width], [F64(b); width]), i128(a) * b, prime)
}

test "a product is exact under each prime" (a: Factor, b: Factor) {
  for prime in plain.every_prime { check_product(a, b, prime) }
}

test "a product is exact for the largest factors, and where rounding is closest" {
  prime = each(plain.every_prime)
  edges = [1, prime / 2, prime / 2 + 1, prime - 1, prime, 1 << 41, (1 << 44) - 1, 1 << 44]
  for a in edges {
    for b in edges {
      check_product(a, b, prime)
      check_product(-a, b, prime)
    }
  }
}

test "reducing keeps the remainder" (number: Exact) {
  for prime in plain.every_prime {
    var values = [F64(number); width]
    Modulus(prime).reduce(edit values)
    expect_reduced(values, number, prime)
  }
}

expect total([1.0, -2.0, 3.0, 0.0, 0.0, 0.0, 0.0, F64(1 << 53)]) == (1 << 53) + 2

test "a long multiple of 2^42 keeps its remainder" (units: Exact) {
  for prime in plain.every_prime {
    found = to_int(Modulus(prime).long_remainder(F64(units) * F64(1 << 42)))
    expect (i128(units) * (1 << 42) - found) % prime == 0 and found.abs() < 1 << 47
  }
}

type Half = Int where -(1 << 46) <= it <= 1 << 46

test "a product splits exactly, up to the largest that can be" (a: Half, b: Half) {
  (high, low) = split_product<42>(F64(2 * a - a.sign()), F64(b))
  expect i128(to_int(high / F64(1 << 42))) * (1 << 42) + to_int(low) == i128(2 * a - a.sign()) * b
  expect low.abs() <= F64(1 << 41)
}
