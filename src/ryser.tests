import ./plain { Sample }

// The definition of a count takes too long to work out for more people than this.
type SmallSample = Sample where it.size <= 5

data Outcome { matrix: Matrix, asked_people: List<Size>, found: List<List<Sums>> }

// The claims that rest on `sums_were_right` would say nothing if it never held, so this tries its
// very words on each method.
fn evaluate_each_way(sample: SmallSample, left_out: u8) -> Outcome {
  tested claim every found in result.found {
    are_right(found, result.matrix, result.asked_people, primes.all)
  }

  square = Matrix { rows: sample.rows() }
  asked_people =
    plain.everyone(square.size()).reversed().filter(person => not matrix.has(left_out, person))
  counter = Counter(square, asked_people)
  :small(rows) = counter.method else panic("the list is small")
  plan = merge.plan(rows, 1 << 24) else panic("the list merges")
  found = [Method.small(rows), :merged(plan), :walked(rows)].map(method => {
    Counter { ..counter, method }.evaluate(asked_people.size, primes.all)
  })

  Outcome { matrix: square, asked_people, found }
}

test "each method's sums are right, as the claims suppose" (sample: SmallSample, left_out: u8) {
  _ = evaluate_each_way(sample, left_out)
}
