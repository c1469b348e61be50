import ./plain

test "each modulus is prime" {
  prime = each(plain.every_prime)
  for divisor in 2..=prime.isqrt() { expect prime % divisor != 0 }
}

test "a prime is added just as the bound reaches the product" {
  one = i128(all[0])
  two = one * all[1]
  expect enough_for(0).size == 0
  expect enough_for(1).size == 1 and enough_for(one - 1).size == 1
  expect enough_for(one).size == 2 and enough_for(two - 1).size == 2
  expect enough_for(two).size == 3 and enough_for(matrix.max_count).size == 3
}

test "two primes cover 25 people" {
  expect enough_for(15_511_210_043_330_985_984_000_000).size == 2  // This is 25!.
}

test "a count comes back from its remainders" (count: Count) {
  expect recombine(enough_for(count).map(prime => Int(count % prime))) == count
}

test "the spare prime confirms a count, and not one that's rebuilt from a wrong remainder" (
  count: Count,
  slip: u32,
) {
  var remainders = all.map(prime => Int(count % prime))
  under_spare = Int(count % spare) - each(0, spare)
  expect spare_confirms(under_spare, recombine(remainders))

  remainders[each(0..all.size)] += Int(slip) + 1
  expect Count.of(recombine(remainders)).map(wrong => spare_confirms(under_spare, wrong)) != true
}
