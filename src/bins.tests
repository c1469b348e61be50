import ./primes

test "terms that each fill the bins are added up exactly, however many there are" {
  prime = primes.all[2]
  term = lanes.max_exact - each(1, 2_100_000_000_001, 2_100_000_000_002)
  var bins = Bins([Modulus(prime)], 1)
  for _ in 0..5_000 {
    bins.make_room(F64(term))
    bins.add_each([u16(1)], [Row(0)], [F64(term)])
  }

  bins.empty()
  expect (i128(term) * 5_000 - lanes.to_int(bins.sum(0, 0, 0))) % prime == 0
}
