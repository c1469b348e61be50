// Chooses the order in which to take the columns, so that many subsets can be merged.
//
// Any order gives the same sum, so the estimates here can only affect the time that a count takes.
import masks
import ./matrix { Columns, max_size }

// A set of rows, with a bit for each.
pub type Rows = u32

// A row's exceptions are the columns that it allows, or else those that it doesn't, if they're
// fewer. Its factor depends only on a subset's size, and on how many of its exceptions the subset
// has.
pub data Exceptions { size: Size, of_row: [Columns; max_size], of_column: [Rows; max_size] }
  where size <= max_size

pub fn Exceptions.new(rows: [Columns]) -> Exceptions {
  var of_row = [Columns(0); max_size], of_column = [Rows(0); max_size]
  for row, allowed in rows {
    is_dense = 2 * allowed.count_ones() > rows.size
    of_row[row] = if is_dense { matrix.first_columns(rows.size) & ~allowed } else { allowed }
    for column in 0..rows.size { of_column[column] |= ((of_row[row] >> column) & 1) << row }
  }

  Exceptions { size: rows.size, of_row, of_column }
}

pub fn Exceptions.of_rows(self, rows: Rows) -> Columns {
  masks.bitmask_x32(column => @of_column[column] & rows != 0)
}

// The rows that have an exception outside these columns.
pub inline fn Exceptions.rows_beyond(self, taken: Columns) -> Rows {
  masks.bitmask_x32(row => @of_row[row] & ~taken != 0)
}

// The columns that these rows can't tell apart from this one.
pub inline fn Exceptions.class_of(self, column: Int, rows: Rows) -> Columns {
  seen_by = @of_column[column] & rows
  masks.bitmask_x32(other => @of_column[other] & rows == seen_by)
}

// A state is a number of columns from each class that the unfinished rows leave.
inline fn Exceptions.count_states(self, taken: Columns) -> Int {
  open = @rows_beyond(taken)
  seen = taken & @of_rows(open)
  var states = (taken & ~seen).count_ones() + 1
  matrix.each_column(seen, column => {
    class = seen & @class_of(column, open)
    states *= Int(class.trailing_zeros() == column) * class.count_ones() + 1
  })

  states
}

// Some columns that could be taken first.
type Route {
  taken: Columns,
  states: Int,    // How many subsets of them are left after merging.
  work: Int,      // About how many updates it takes to get here.
  outlook: Int,   // The same, with a few more steps through as many states.
  previous: Int,  // The route that this one extends, among those that were kept.
}

// `stages` has the columns to take next, so that each stage finishes a row.
pub data Order { stages: List<Columns>, work: Int }

// Searches for the order with the least work, by extending the best few routes of each length.
// Returns none if it finds none within the limit.
pub simd fn search(exceptions: Exceptions, work_limit: Int) -> Order? {
  size = exceptions.size
  beam_width = 1 << max(size / 4 - 3, 0)
  var by_length = List.filled(size + 1, List<Route>()), kept = List<Route>()
  by_length[0].push(Route { taken: 0, states: 1, work: 0, outlook: 0, previous: 0 })
  for length in 0..size {
    for route in replace(edit by_length[length], []) {
      exceptions.each_next_stage(route.taken, stage => {
        taken = route.taken | stage
        sizes_per_state = (size - taken.count_ones() + 2) / 2
        work = route.work + (route.states << stage.count_ones()) * sizes_per_state
        if work > work_limit { return }

        states = exceptions.count_states(taken)
        outlook = work + 3 * states * sizes_per_state
        longer = Route { taken, states, work, outlook, previous: kept.size }
        offer(edit by_length[taken.count_ones()], longer, beam_width)
      })

      kept.push(route)
    }
  }

  last = try by_length[size].first()
  Order { stages: stages_of(last, kept), work: last.work }
}

// Passes on what each row still needs, unless that would finish another row on the way.
inline fn Exceptions.each_next_stage(self, taken: Columns, visit: fn(Columns)) {
  open = @rows_beyond(taken)
  if open == 0 { visit(u32(1) << (~taken).trailing_zeros()) }

  var left = open
  while left != 0 {
    stage = @of_row[left.trailing_zeros()] & ~taken
    alike = masks.bitmask_x32(row => @of_row[row] & ~taken == stage)
    if @rows_beyond(taken | stage) | alike == open { visit(stage) }
    left &= (left - 1) & ~alike
  }
}

// Keeps the best routes in order, and only the best way to take the same columns.
fn offer(edit best: List<Route>, route: Route, beam_width: Int) {
  if best.size == beam_width and best[beam_width - 1].outlook <= route.outlook { return }

  place = best.partition_point(other => other.outlook <= route.outlook)
  if best[..place].any(other => other.taken == route.taken) { return }

  best.retain(other => other.taken != route.taken)
  best.insert(place, route)
  best.truncate(beam_width)
}

fn stages_of(route: Route, kept: [Route]) -> List<Columns> {
  if route.taken == 0 { return [] }

  previous = kept[route.previous]
  stages_of(previous, kept) + [route.taken & ~previous.taken]
}
