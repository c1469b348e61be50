// The matrix of one group's allowed pairs, what it means to count its draws, and a bound on that
// count.

// The work doubles with each person, and 32! is near the most that an i128 holds.
pub const max_size = 32

// 32!, which is the number of draws when everyone in the largest group may take any task.
pub const max_count: i128 = 263_130_836_933_693_530_167_218_012_160_000_000

pub type Count = i128 where 0 <= it <= max_count

// `rows[person][task]` says whether that pair is allowed.
pub data Matrix { rows: List<List<Bool>> }
  where rows.size <= max_size, every row in rows { row.size == rows.size }

pub fn Matrix.size(self) -> Size { @rows.size }

// A set of columns, with a bit for each.
pub type Columns = u32

pub fn has(columns: Columns, column: Int) -> Bool { (columns >> column) & 1 == 1 }

pub fn first_columns(count: Size) -> Columns { u32((1 << count) - 1) }

pub inline fn each_column(columns: Columns, visit: fn(Size)) {
  var left = columns
  while left != 0 {
    visit(left.trailing_zeros())
    left &= left - 1
  }
}

// Returns the columns that each row allows.
pub fn Matrix.bit_rows(self) -> List<Columns> {
  @rows.map(row => {
    var columns: Columns = 0
    for column, is_allowed in row { columns |= u32(Int(is_allowed)) << column }
    columns
  })
}

// The number of valid draws, which is the matrix's permanent.
pub spec fn Matrix.draws(self) -> Int { ways_to_draw(@rows, @rows.map(_ => true), 0) }

// The number of ways to give each row a different free task that it allows, if the first row's task
// is `task` or a later one.
pub spec fn ways_to_draw(rows: [List<Bool>], is_free: [Bool], task: Int) -> Int {
  claim result >= 0
  decreases (rows.size, is_free.size - task)

  if rows.size == 0 { return 1 }
  if not 0 <= task < min(is_free.size, rows[0].size) { return 0 }

  with_later_task = ways_to_draw(rows, is_free, task + 1)
  if not (is_free[task] and rows[0][task]) { return with_later_task }
  with_later_task + ways_to_draw(rows[1..], is_free.with_item_at(task, false), 0)
}

// Returns a number that the count of draws can't exceed. Each person in turn has no more choices
// than their own row allows, nor more than the tasks that are left. That holds in any order, and
// is tightest when those with the fewest choices come first.
pub fn Matrix.bound(self) -> Count {
  claim result >= @draws()

  var bound: i128 = 1
  for person in reverse 0..@size() {
    invariant bound == product_of_choices(@rows[person..])

    bound *= min(@rows[person].count(is_allowed => is_allowed), @size() - person)
  }

  proof choices_bound_the_ways(@rows, @rows.map(_ => true), 0)
  bound
}

spec fn product_of_choices(rows: [List<Bool>]) -> Int {
  claim result >= 0

  if rows.size == 0 { return 1 }
  product_of_choices(rows[1..]) * min(rows[0].count(is_allowed => is_allowed), rows.size)
}

// Each task that the first row could take adds at most the bound for the other rows.
proof fn choices_bound_the_ways(rows: [List<Bool>], is_free: [Bool], task: Int) {
  require is_free.count(free => free) == rows.size, 0 <= task <= is_free.size
  require every row in rows { row.size == is_free.size }
  claim if task == 0 {
    ways_to_draw(rows, is_free, task) <= product_of_choices(rows)
  }

  claim if rows.size > 0 {
    ways_to_draw(rows, is_free, task)
      <= product_of_choices(rows[1..])
        * min(rows[0][task..].count(is_allowed => is_allowed), is_free[task..].count(free => free))
  }

  decreases (rows.size, is_free.size - task)

  if rows.size > 0 and task < is_free.size {
    choices_bound_the_ways(rows, is_free, task + 1)
    if is_free[task] {
      choices_bound_the_ways(rows[1..], is_free.with_item_at(task, false), 0)
    }
  }
}
