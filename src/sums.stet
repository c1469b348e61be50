// What Ryser's sum gives under one prime.
import parallel
import ./matrix { max_size }

// Each number has the same remainder as a count, but may be negative or larger than the prime.
// `pairs[row][column]` means nothing if that pair isn't allowed.
pub data Sums { total: Int, pairs: List<[Int; max_size]> }

pub fn Sums.new(asked_count: Size) -> Sums {
  Sums { total: 0, pairs: List.filled(asked_count, [0; max_size]) }
}

pub fn Sums.add(edit self, more: Sums) {
  @total += more.total
  for row, edit sums in @pairs {
    for column in 0..max_size { sums[column] += more.pairs[row][column] }
  }
}

// Adds up, on all cores, parts that each give their sums under each prime.
pub fn of_parts(
  parts: Size,
  prime_count: Size,
  asked_count: Size,
  sums_of: pure fn(Int) -> List<Sums>,
) -> List<Sums> {
  if parts == 1 { return sums_of(0) }

  parallel.fold(
    parts,
    parts,
    List.filled(prime_count, Sums(asked_count)),
    (edit sums, part) => add_each(edit sums, sums_of(part)),
    (edit sums, take more) => add_each(edit sums, more),
  )
}

fn add_each(edit sums: [Sums], more: [Sums]) {
  for k, under_prime in more { sums[k].add(under_prime) }
}
