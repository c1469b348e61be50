// Works out which subsets merge at each step, as the columns are taken in order.
//
// A row is *open* until its factor has been multiplied in. Two subsets of the columns so far are in
// the same *state* if they have the same number from each class of columns that the open rows can't
// tell apart. The rest of their terms is then the same, whichever later columns are added.
import ./matrix { Columns, max_size }
import ./merge_order { Exceptions, Rows }

const max_step_columns = 4
pub const max_choices = 1 << max_step_columns

// So many factors can be multiplied in at once, and so many reduced products can be added up and
// multiplied again without being reduced first. `merge.sweeps_stay_exact` has the sizes.
pub const max_closing_rows = 5
pub const max_arrivals = 1024

// The states between two steps, in order of their subsets' size. A state's *rank* is its place
// among those of its size.
pub type Layer {
  pub readonly columns_taken: Int,
  pub readonly columns_left: Int,
  pub readonly starts: [u32; max_size + 2],  // The first state of each size.
}

// Ranks and kinds take most of a plan's memory, so they have just 16 bits.
pub type TooManyStates {}

// What becomes of a state, without a step's first column and with it.
pub data Move {
  kind: u16,  // The step's factors are the same for all the states of one kind.
  next_ranks: [u16; 2],
}

pub data Step {
  from: Layer,
  to: Layer,
  columns: Columns,
  choices: List<Columns>,    // The subsets of those. Each odd one adds the first to the one before.
  moves: List<List<Move>>,   // For each two choices, and then each state.
  closing_rows: List<Size>,  // The rows whose factors this step multiplies in.
  examples: List<Columns>,   // A subset of each kind.
  is_crowded: Bool,          // Whether more than `max_arrivals` updates might reach one state.
} where closing_rows.size <= max_closing_rows, choices.size <= max_choices

// Gives a number to each state, by counting a subset's columns in each class as one digit.
type Numbering {
  classes: List<Columns> = [],
  weights: [u32; max_size] = [u32(0); max_size],
  count: u32 = 1,
}

simd fn Numbering.new(exceptions: Exceptions, taken: Columns, rows: Rows) -> Numbering {
  var numbering = Numbering {}
  matrix.each_column(taken, column => {
    class = taken & exceptions.class_of(column, rows)
    if column == class.trailing_zeros() {
      numbering.classes.push(class)
      numbering.weights[column] = numbering.count
      numbering.count *= u32(class.count_ones() + 1)
    }

    numbering.weights[column] = numbering.weights[class.trailing_zeros()]
  })

  numbering
}

fn Numbering.of(self, subset: Columns) -> u32 {
  var number: u32 = 0
  matrix.each_column(subset, column => { number += @weights[column] })
  number
}

// Lists, in order of their numbers, the sum of the columns' values in an example of each state.
inline fn Numbering.list_sums(self, edit sums: List<u32>, value_of: fn(Int) -> u32) {
  sums.truncate(@count)
  sums.grow_to(@count, 0)
  var filled = 1
  for class in @classes {
    weight = filled
    matrix.each_column(class, column => {
      add_to_each(
        sums[filled - weight..filled],
        value_of(column),
        edit sums[filled..filled + weight],
      )
      filled += weight
    })
  }
}

inline fn add_to_each(numbers: [u32], added: u32, edit sums: [u32]) {
  require numbers.size == sums.size

  for k, number in numbers { sums[k] = number + added }
}

// The states of some columns, with each one's size and rank in order of their numbers. The lists
// are reused from step to step, since touching new memory takes longer than filling them does.
type States {
  taken: Columns = 0,
  open: Rows,
  layer: Layer,
  numbering: Numbering = Numbering {},
  sizes: List<u32> = [0],
  ranks: List<u16> = [0],
  places: List<u32> = [],
  sums: List<u32> = [],
}

fn States.new(size: Size) -> States {
  var starts = [u32(1); max_size + 2]
  starts[0] = 0
  States {
    open: matrix.first_columns(size),
    layer: Layer { columns_taken: 0, columns_left: size, starts },
  }
}

// Returns the steps that take these stages' columns, and close every row.
pub fn plan(exceptions: Exceptions, stages: [Columns]) -> List<Step> {
  var steps = List<Step>(), states = States(exceptions.size)
  for stage in stages {
    var left = stage
    for _ in max_step_columns..stage.count_ones() {
      steps.push(states.advance(exceptions, u32(1) << left.trailing_zeros()))
      left &= left - 1
    }

    steps.push(states.advance(exceptions, left))

    // Any finished rows that didn't fit are closed by steps that take no column.
    finished = states.open & ~exceptions.rows_beyond(states.taken)
    for _ in 0..finished.count_ones() by max_closing_rows {
      steps.push(states.advance(exceptions, 0))
    }
  }

  steps
}

simd fn States.advance(edit self, exceptions: Exceptions, columns: Columns) -> Step {
  var closing_rows = List<Size>(), closing: Rows = 0
  matrix.each_column(@open & ~exceptions.rows_beyond(@taken | columns), row => {
    if closing_rows.size == max_closing_rows { return }
    closing_rows.push(row)
    closing |= u32(1) << row
  })

  @places.clear()
  for number, size in @sizes { @places.push(@layer.starts[size] + @ranks[number]) }

  by_kind = Numbering(exceptions, @taken & exceptions.of_rows(closing), closing)
  if by_kind.count > 1 << 16 { fail TooManyStates {} }

  var blank = List.filled(@places.size, Move { kind: 0, next_ranks: [0, 0] })
  var examples = List<Columns>()
  @numbering.list_sums(edit @sums, column => by_kind.weights[column])
  for number, place in @places { blank[place].kind = u16(@sums[number]) }
  by_kind.list_sums(edit examples, column => u32(1) << column)

  @taken |= columns
  @open &= ~closing
  before = replace(edit @numbering, Numbering(exceptions, @taken, @open))
  layer = @rank_by_size(exceptions.size)
  from = replace(edit @layer, layer)

  before.list_sums(edit @sums, column => @numbering.weights[column])
  choices = subsets_of(columns)
  var moves = List<List<Move>>()
  for _ in 1..choices.size / 2 { moves.push(blank) }
  moves.push(blank)
  for c, added in choices {
    ranks = @ranks[@numbering.of(added)..]
    edit of_choice = moves[c / 2][..]
    for number, place in @places { of_choice[place].next_ranks[c % 2] = ranks[@sums[number]] }
  }

  is_crowded = most_merged(before, @numbering) * choices.size > max_arrivals
  Step { from, to: @layer, columns, choices, moves, closing_rows, examples, is_crowded }
}

inline fn States.rank_by_size(edit self, all_columns: Size) -> Layer {
  @numbering.list_sums(edit @sizes, _ => 1)
  @ranks.grow_to(@sizes.size, 0)
  var starts = [u32(0); max_size + 2]
  for number, size in @sizes {
    @ranks[number] = u16.of(starts[size + 1]) else fail TooManyStates {}
    starts[size + 1] += 1
  }

  for size in 0..=max_size { starts[size + 1] += starts[size] }
  Layer {
    columns_taken: @taken.count_ones(),
    columns_left: all_columns - @taken.count_ones(),
    starts,
  }
}

fn subsets_of(columns: Columns) -> List<Columns> {
  var subsets: List<Columns> = [0]
  matrix.each_column(columns, column => {
    for k in 0..subsets.size { subsets.push(subsets[k] | (u32(1) << column)) }
  })

  subsets
}

// Bounds how many states one choice can turn into the same one. Where classes join, the new digit
// and all but one of the old ones fix the last.
fn most_merged(from: Numbering, to: Numbering) -> Int {
  var most = 1
  for joined in to.classes {
    var largest = 1
    for class in from.classes {
      digits = (class & joined).count_ones() + 1
      most *= min(digits, largest)
      largest = max(digits, largest)
    }
  }

  most
}
