// Every pair's count, from one more pass over the same walks.
//
// A pair's count is the permanent without its row and column. In the alternating sum, that means
// leaving the row's sum out of each term, and multiplying the term by the column's sign. Doing so
// for every pair would cost n^2 a step. So a walk keeps one running sum for each row, and a column
// takes note of those only when its sign flips, since it was the same for all the steps between.
part of ryser

type RowLanes = [Lanes; max_size]
type PairSums = [[Int; max_size]; max_size]

// Adds to each row's running sum the term without that row.
inline fn add_terms_without_row<blocks>(
  edit running: RowLanes,
  sums: RowLanes,
  signs: Lanes,
  modulus: Modulus,
) {
  var block_products = [lanes.zeros; blocks]
  for block in 0..blocks { block_products[block] = block_product(sums, block) }

  for block in 0..blocks {
    var other_blocks = signs
    for distance in 1..blocks {
      other = block_products[(block + distance) % blocks]
      other_blocks = if distance == 1 {
        times(signs, other)
      } else {
        modulus.times(other_blocks, other)
      }
    }

    // Two rows share one reduced product, as each differs from it only by the other's small sum.
    at = block * block_rows
    var couples = [lanes.zeros; 4]
    for k in 0..4 { couples[k] = times(sums[at + 2 * k], sums[at + 2 * k + 1]) }
    for k in 0..4 {
      other_couples = times(couples[k ^ 1], times(couples[k ^ 2], couples[k ^ 3]))
      other_rows = modulus.times(other_blocks, other_couples)
      lanes.add_product(edit running[at + 2 * k], other_rows, sums[at + 2 * k + 1])
      lanes.add_product(edit running[at + 2 * k + 1], other_rows, sums[at + 2 * k])
    }
  }
}

// Adds up one walk's terms for every pair.
simd fn walk_pair_terms<blocks>(layout: Layout, walk: Int, modulus: Modulus) -> PairSums {
  var sums = layout.first_row_sums(walk), signs = layout.first_signs(walk)
  var running = [lanes.zeros; max_size]

  // For each walked column, the running sums at its flips, each times the sign that it flipped to.
  // The signs alternate, so this holds each step's term at most once, and grows as `running` does.
  var at_flips = [[lanes.zeros; max_size]; max_walked_columns]

  for step in 1..=u32(1) << layout.walked_columns {
    add_terms_without_row<blocks>(edit running, sums, signs, modulus)

    (column, new_sign) = layout.flip_after(step)
    for row in 0..blocks * block_rows {
      lanes.add_product(edit sums[row], new_sign, [layout.gains[column][row]; lanes.width])
      lanes.add_product(edit at_flips[column][row], new_sign, running[row])
    }

    signs = times(signs, [-1.0; lanes.width])
    if step % steps_between_reductions == 0 {
      for row in 0..blocks * block_rows {
        modulus.reduce(edit running[row])
        for walked in 0..layout.walked_columns { modulus.reduce(edit at_flips[walked][row]) }
      }
    }
  }

  layout.signed_by_column(walk, running, at_flips[..layout.walked_columns])
}

// Gives each term its column's sign. All of them first get the sign that the column ended with, and
// then each flip corrects the terms that came before it.
fn Layout.signed_by_column(self, walk: Int, running: RowLanes, at_flips: [RowLanes]) -> PairSums {
  var pair_sums = [[0; max_size]; max_size]
  for column in 0..@size {
    signs = @first_signs(walk, columns: u32(1) << column)
    for row in 0..@size {
      pair_sums[row][column] = lanes.total(times(signs, running[row]))
    }
  }

  for walked, noted in at_flips {
    for row in 0..@size {
      pair_sums[row][lane_columns + walked] -= 2 * lanes.total(noted[row])
    }
  }

  pair_sums
}

fn Layout.sums_of_pair_terms(self, walk: Int, modulus: Modulus) -> PairSums {
  match @block_count() {
    1 => walk_pair_terms<1>(self, walk, modulus)
    2 => walk_pair_terms<2>(self, walk, modulus)
    3 => walk_pair_terms<3>(self, walk, modulus)
    4 => walk_pair_terms<4>(self, walk, modulus)
  }
}

fn add_pair_sums(edit sums: PairSums, more: PairSums) {
  for row in 0..max_size {
    for column in 0..max_size { sums[row][column] += more[row][column] }
  }
}

const parallel_parts = 64

// Returns, for each person and task, the remainder of the number of draws that pair them.
pub fn pair_draws_modulo(matrix: Matrix, prime: Prime) -> List<List<Int>> {
  layout = Layout(matrix)
  sums = parallel.fold(
    layout.walk_count(),
    min(layout.walk_count(), parallel_parts),
    [[0; max_size]; max_size],
    (edit sums, walk) => add_pair_sums(edit sums, layout.sums_of_pair_terms(walk, Modulus(prime))),
    (edit sums, take more) => add_pair_sums(edit sums, more),
  )

  List.filled_by(matrix.size(), person => List.filled_by(matrix.size(), task => {
    if matrix.rows[person][task] { layout.unscaled(sums[person][task], prime) } else { 0 }
  }))
}
