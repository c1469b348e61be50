// Ryser's sum in its plain form, for a group so small that planning would take longer than adding.
import ./matrix { Columns }
import ./sums { Sums }

// No sum over so few columns comes near a prime, so it's the same under all of them.
pub const max_size = 8

// Returns the total, and the pairs of the first `asked_count` rows.
pub fn evaluate(rows: [Columns], asked_count: Size) -> Sums {
  require asked_count <= rows.size <= max_size

  var found = Sums(asked_count), factors = [0; max_size]
  for row, allowed in rows { factors[row] = allowed.count_ones() }

  // This is a Gray code, which starts from all the columns, and adds or removes one at each step.
  var subset = matrix.first_columns(rows.size), before = [1; max_size + 1]
  for step in 1..=1 << rows.size {
    for row in 0..rows.size { before[row + 1] = before[row] * factors[row] }
    found.total += before[rows.size]

    var after = 1
    for row in reverse 0..if asked_count > 0 { rows.size } else { 0 } {
      without_row = before[row] * after
      if row < asked_count and without_row != 0 {
        matrix.each_column(subset, column => { found.pairs[row][column] += without_row })
      }

      after *= factors[row]
    }

    column = step.trailing_zeros()
    subset ^= u32(1) << column
    change = if matrix.has(subset, column) { 1 } else { -1 }
    for row, allowed in rows { factors[row] += change * Int(matrix.has(allowed, column)) }
    before[0] = -before[0]
  }

  found
}
