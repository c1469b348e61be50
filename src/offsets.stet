// Chooses a number to take from each row's sum, so that most of Ryser's terms are zero.
//
// Any offsets give the same alternating sum, since all that they add to it cancels out. So the
// estimates here can only affect the time that a count takes.
import ./matrix { Columns, max_size }

// For each number of columns, a share of the subsets that have so many.
type Shares = [F64; max_size + 1]

// `binomials[n][k]` is the number of ways to choose k of n things.
const binomials = pascals_triangle()

fn pascals_triangle() -> [[F64; max_size + 1]; max_size + 1] {
  var triangle = [[0.0; max_size + 1]; max_size + 1]
  for n in 0..=max_size {
    triangle[n][0] = 1.0
    for k in 1..=n { triangle[n][k] = triangle[n - 1][k - 1] + triangle[n - 1][k] }
  }

  triangle
}

pub const max_offset = 31

const rounds = 3

// Returns an offset for each row. Each in turn takes the one that zeroes the most of the terms that
// the others leave, as if rows were independent among the subsets of one size.
pub fn choose(rows: [Columns]) -> List<Int> {
  require rows.size <= max_size

  var offsets = List.filled(rows.size, 0), nonzero: Shares = [1.0; max_size + 1]
  for round in 0..rounds {
    for row, columns in rows {
      inside = columns.count_ones()
      outside = rows.size - inside
      if round > 0 {
        for k in 0..=outside {
          nonzero[offsets[row] + k] /= spared(inside, outside, offsets[row], k)
        }
      }

      offsets[row] = best_offset(inside, outside, nonzero)
      for k in 0..=outside {
        nonzero[offsets[row] + k] *= spared(inside, outside, offsets[row], k)
      }
    }
  }

  offsets
}

// Of the subsets of `offset + extra` columns, the share that don't have just `offset` inside a row.
// It's kept a little above zero, so that it can be divided out again.
fn spared(inside: Int, outside: Int, offset: Int, extra: Int) -> F64 {
  zeroed = binomials[inside][offset] * binomials[outside][extra]
  1.001 - zeroed / binomials[inside + outside][offset + extra]
}

fn best_offset(inside: Int, outside: Int, nonzero: Shares) -> Int {
  var best = 1, most_zeroed = -1.0
  for offset in 1..=min(inside, max_offset) {
    var zeroed = 0.0
    for extra in 0..=outside {
      zeroed += nonzero[offset + extra] * binomials[outside][extra]
    }

    zeroed *= binomials[inside][offset]
    if zeroed > most_zeroed { (best, most_zeroed) = (offset, zeroed) }
  }

  best
}
