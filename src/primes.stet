// The primes that counting is done under, and the way back from remainders to the whole number.
import ./matrix { Count }

// Each prime is very near 2^42, which makes it quick to reduce by. That leaves room in a float's
// 53 bits to add up a thousand remainders, and two such primes cover the 25! draws of 25 people.
pub const bits = 42
pub const max_gap = 33
pub type Prime = Int where (1 << bits) - max_gap <= it <= (1 << bits) + max_gap

pub const all: [Prime; 3] = [4_398_046_511_093, 4_398_046_511_087, 4_398_046_511_071]

// No count is rebuilt from this one, so it can check a count that was. It's above 2^42, since the
// next prime below the others is too far off for the floats to stay exact.
pub const spare: Prime = 4_398_046_511_119

// For each prime, the inverse under it of the product of the primes before it.
const inverses = [1, 733_007_751_848, 1_611_784_090_705]

pub spec fn product(factors: [Prime]) -> Int {
  last = factors.last() else return 1
  product(factors[..factors.size - 1]) * last
}

// Returns the fewest primes whose product exceeds the bound.
pub fn enough_for(bound: Count) -> List<Prime> {
  claim never panics
  claim product(result) > bound
  claim result.size <= all.size and result == all[..result.size]
  claim result.size == 0 or product(result[..result.size - 1]) <= bound

  var used = 0, covered: i128 = 1
  while covered <= bound {
    invariant 0 <= used <= all.size and covered == product(all[..used])
    invariant used == 0 or product(all[..used - 1]) <= bound

    covered *= all[used]
    used += 1
  }

  copy all[..used]
}

// Whether the count has the same remainder as this sum under the spare prime.
pub fn spare_confirms(sum: Int, count: Count) -> Bool {
  claim result == ((count - sum) % spare == 0)

  count % spare == sum.floor_mod(spare)
}

// Whether these leave the same remainders as `number` under the first primes.
pub spec fn are_remainders_of(remainders: [Int], number: Int) -> Bool {
  remainders.size <= all.size
    and every k in 0..remainders.size { remainders[k].floor_mod(all[k]) == number % all[k] }
}

// Returns the one number below the product of the first primes that leaves these remainders. This
// is Garner's method: each prime adds a multiple of the earlier primes' product, which leaves their
// remainders as they were.
pub fn recombine(remainders: [Int]) -> i128 {
  require remainders.size <= all.size
  claim 0 <= result < product(all[..remainders.size])
  claim every number: i128 {
    if 0 <= number < product(all[..remainders.size]) and are_remainders_of(remainders, number) {
      result == number
    }
  }

  var known: i128 = 0, covered: i128 = 1
  for k, remainder in remainders {
    invariant covered == product(all[..k]) and 0 <= known < covered
    invariant every number: i128 {
      if number >= 0 and are_remainders_of(remainders, number) { known == number % covered }
    }

    // This is what ties the table of inverses to the primes.
    prove covered * inverses[k] % all[k] == 1
    prove every number: i128 {
      if number >= 0 { extends(number, covered, all[k], inverses[k]) }
    } by {
      if number >= 0 { one_more_prime(number, covered, all[k], inverses[k]) }
    }

    gap = (remainder.floor_mod(all[k]) - known).floor_mod(all[k])
    known += gap * inverses[k] % all[k] * covered
    covered *= all[k]
  }

  known
}

// The claim above, for a number that only a proof knows.
pub proof fn comes_back(remainders: [Int], number: Int) {
  require are_remainders_of(remainders, number), 0 <= number < product(all[..remainders.size])
  claim recombine(remainders) == number

  prove product(all[..remainders.size]) < 1 << 127
}

// Whether a step of Garner's method takes the remainder under `covered` to that under one more
// prime.
spec fn extends(number: Int, covered: Int, prime: Int, inverse: Int) -> Bool {
  if covered <= 0 or prime <= 0 { return false }

  gap = (number % prime - number % covered).floor_mod(prime)
  number % covered + gap * inverse % prime * covered == number % (covered * prime)
}

proof fn one_more_prime(number: Int, covered: Int, prime: Int, inverse: Int) {
  require number >= 0, covered > 0, prime > 0, inverse >= 0, covered * inverse % prime == 1
  claim extends(number, covered, prime, inverse)

  quotient = number / covered

  // The gap is `quotient * covered` under the prime, so the inverse turns it into
  // `quotient % prime`, which is the number's next digit.
  division_is_unique(
    number,
    covered * prime,
    quotient / prime,
    number % covered + quotient % prime * covered,
  )
}
