// The matrix of one group's allowed pairs, what it means to count its draws, and a bound on that
// count.
import ./ways

// The work doubles with each person, and 32! is near the most that an i128 holds.
pub const max_size = 32

// 32!, which is the number of draws when everyone in the largest group may take any task.
pub const max_count: i128 = 263_130_836_933_693_530_167_218_012_160_000_000

pub type Count = i128 where 0 <= it <= max_count

pub data Pair { person: Size, task: Size }

// `rows[person][task]` says whether that pair is allowed.
pub data Matrix { rows: List<List<Bool>> }
  where rows.size <= max_size, every row in rows { row.size == rows.size }

pub fn Matrix.size(self) -> Size { @rows.size }

// Returns the same pairs, with the tasks choosing the people.
pub fn Matrix.transposed(self) -> Matrix {
  Matrix { rows: List.filled_by(@size(), task => @rows.map(row => row[task])) }
}

// A set of columns, with a bit for each.
pub type Columns = u32

pub fn has(columns: Columns, column: Int) -> Bool { (columns >> column) & 1 == 1 }

pub fn first_columns(count: Size) -> Columns { u32((1 << count) - 1) }

pub inline fn each_column(columns: Columns, visit: fn(Size)) {
  var left = columns
  while left != 0 {
    visit(left.trailing_zeros())
    left &= left - 1
  }
}

// Returns the columns that each row allows.
pub fn Matrix.bit_rows(self) -> List<Columns> {
  @rows.map(row => {
    var columns: Columns = 0
    for column, is_allowed in row { columns |= u32(Int(is_allowed)) << column }
    columns
  })
}

// The numbers of the people, which are also those of the tasks.
pub spec fn Matrix.numbers(self) -> [Int] { range_list(0, @rows.size) }

// The number of valid draws, which is the matrix's permanent.
pub spec fn Matrix.draws(self) -> Int { ways.count(@rows, @numbers(), @numbers()) }

// The number of valid draws that give the task to the person.
pub spec fn Matrix.draws_with(self, person: Int, task: Int) -> Int {
  ways.count_with(@rows, @numbers(), @numbers(), person, task)
}

// No pair is in more draws than there are, so primes that cover the total cover each pair's count.
pub proof fn the_total_bounds_each_pair(matrix: Matrix, person: Int) {
  require 0 <= person < matrix.size()
  claim every task in 0..matrix.size() { matrix.draws_with(person, task) <= matrix.draws() }

  prove matrix.numbers()[person] == person
  prove every task in 0..matrix.size() { matrix.draws_with(person, task) <= matrix.draws() } by {
    ways.no_count_exceeds_the_total(matrix.rows, matrix.numbers(), matrix.numbers(), person, task)
  }
}

// Returns a number that the count of draws can't exceed. Each person in turn has no more choices
// than their own row allows, nor more than the tasks that are left. That holds in any order, and
// is tightest when those with the fewest choices come first.
pub fn Matrix.bound(self) -> Count {
  claim result >= @draws()

  var bound: i128 = 1
  for person in reverse 0..@size() {
    invariant bound == product_of_choices(@rows[person..])

    bound *= min(@rows[person].count(is_allowed => is_allowed), @size() - person)
  }

  proof choices_bound_the_ways(@rows, 0, @numbers())
  bound
}

spec fn product_of_choices(rows: [List<Bool>]) -> Int {
  claim result >= 0

  if rows.size == 0 { return 1 }
  product_of_choices(rows[1..]) * min(rows[0].count(is_allowed => is_allowed), rows.size)
}

spec fn choices_among(rows: [List<Bool>], person: Int, tasks: [Int]) -> Int {
  tasks.count(task => ways.allows(rows, person, task))
}

// Each task that the first person could take adds at most the bound for those after them.
proof fn choices_bound_the_ways(rows: [List<Bool>], first: Int, tasks: [Int]) {
  require 0 <= first <= rows.size, tasks.size == rows.size - first, ways.has_no_repeats(tasks)
  require every person in first..rows.size {
    choices_among(rows, person, tasks) <= rows[person].count(is_allowed => is_allowed)
  }

  claim ways.count(rows, range_list(first, rows.size), tasks) <= product_of_choices(rows[first..])
  decreases rows.size - first

  if first < rows.size {
    people = range_list(first, rows.size)
    most = product_of_choices(rows[first + 1..])
    prove every task in tasks {
      ways.count(rows, people[1..], ways.all_but(tasks, task)) <= most
    } by {
      choices_bound_the_ways(rows, first + 1, ways.all_but(tasks, task))
    }

    ways.at_most_for_each_choice(rows, people, tasks, most)
  }
}
