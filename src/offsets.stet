// Chooses a number to take from each row's sum, so that most of Ryser's terms are zero.
//
// Any offsets give the same alternating sum, since all that they add to it cancels out. So the
// estimates here can only affect the time that a count takes.
import ./matrix { Columns, max_size }

// A number for each size that a subset can have.
type BySize = [F64; max_size + 1]

// `binomials[n][k]` is the number of ways to choose k of n things.
const binomials = pascals_triangle()

fn pascals_triangle() -> [[F64; max_size + 1]; max_size + 1] {
  var triangle = [[0.0; max_size + 1]; max_size + 1]
  for n in 0..=max_size {
    triangle[n][0] = 1.0
    for k in 1..=n { triangle[n][k] = triangle[n - 1][k - 1] + triangle[n - 1][k] }
  }

  triangle
}

pub const max_offset = 31

const rounds = 3

// Returns an offset of at least 1 for each row. Each in turn takes the one that zeroes the most of
// the terms that the others leave.
pub simd fn choose(rows: [Columns]) -> List<Int> {
  require rows.size <= max_size

  shapes =
    rows.map(row => Shape { inside: row.count_ones(), outside: rows.size - row.count_ones() })
  var choices = List.filled(rows.size, Choice {}), nonzero: BySize = [1.0; max_size + 1]
  for _ in 0..rounds {
    for row, shape in shapes {
      var drift: BySize = [0.0; max_size + 1]
      for other, choice in choices {
        shared = (rows[row] & rows[other]).count_ones()
        by_chance = F64(shape.inside * shapes[other].inside) / F64(rows.size)
        likeness = if other == row { 0.0 } else { F64(shared) - by_chance }
        for size in 0..=max_size { drift[size] += likeness * choice.push[size] }
      }

      for size in 0..=max_size { nonzero[size] /= choices[row].spared[size] }
      choices[row] = shape.with_offset(shape.best_offset(nonzero, drift))
      for size in 0..=max_size { nonzero[size] *= choices[row].spared[size] }
    }
  }

  choices.map(choice => choice.offset)
}

// How many columns a row has, and how many it lacks.
type Shape { inside: Int, outside: Int }

// What a row's offset does to the subsets of each size.
type Choice {
  offset: Int = 1,
  spared: BySize = [1.0; max_size + 1],  // The share that it doesn't zero.
  // Zeroing the subsets on one side of the row's mean leaves more on the other. This is how far
  // that moves another row's mean, for each column that they share beyond chance.
  push: BySize = [0.0; max_size + 1],
}

// How far the offset is above the row's mean sum among subsets of this size, over the sum's
// variance.
inline fn Shape.deviation(self, offset: Int, size: Int) -> F64 {
  all = @inside + @outside
  spread = max(@inside * @outside * size * (all - size), 1)
  F64((offset * all - @inside * size) * all * (all - 1)) / F64(spread)
}

fn Shape.with_offset(self, offset: Int) -> Choice {
  var choice = Choice { offset }
  all = @inside + @outside
  for size in offset..=min(offset + @outside, all) {
    zeroed = binomials[@inside][offset] * binomials[@outside][size - offset] / binomials[all][size]
    choice.spared[size] = 1.001 - zeroed  // It's kept above zero, so that it can be divided out.
    column_variance = F64(size * (all - size)) / F64(all * all)
    choice.push[size] = -@deviation(offset, size) * column_variance * zeroed / choice.spared[size]
  }

  choice
}

// `nonzero` is the share of subsets that the other rows leave, and `drift` is how far that has
// moved this row's mean. Only offsets near the middle are ever worth having.
fn Shape.best_offset(self, nonzero: BySize, drift: BySize) -> Int {
  var best = 1, most_zeroed = 0.0
  for offset in max(@inside / 4, 1)..=@inside - @inside / 4 {
    var zeroed = 0.0
    for size in offset..=offset + @outside {
      zeroed += nonzero[size] * binomials[@outside][size - offset]
        * (1.0 + @deviation(offset, size) * drift[size])
    }

    zeroed *= binomials[@inside][offset]
    if zeroed > most_zeroed { (best, most_zeroed) = (offset, zeroed) }
  }

  best
}
