// Arranges the chances with a row for each person and a column for each task.
import ./matrix { Pair }
import ./odds { RoughChance }
import ./roster { Roster }
import ./tally { Tally }

pub const max_rows = 100

// `rows[person][column]` is about `tasks[column]`, and is none if that pair isn't allowed.
pub data Grid { tasks: List<Size>, rows: List<List<RoughChance?>> }

// `allowed` has all the allowed pairs, in the order that the tally counted them.
pub fn Grid.of(roster: Roster, allowed: [Pair], tally: Tally) -> Grid {
  require allowed.size == tally.findings.size

  blank_row: List<RoughChance?> = List.filled(roster.choices.task_count, none)
  var chances = List.filled(roster.choices.tasks_of.size, blank_row)
  for index, pair in allowed {
    chances[pair.person][pair.task] = tally.findings[index].rough_chance()
  }

  tasks = column_order(roster)
  Grid { tasks, rows: chances.map(by_task => tasks.map(task => by_task[task])) }
}

// Tasks that have a person's name come first, in the people's order. The sort is stable, so the
// others stay as they were first listed.
fn column_order(roster: Roster) -> List<Size> {
  last = roster.people.spellings.size
  ranks = roster.tasks.spellings.map(name => roster.people.find(name) else last)
  List.filled_by(roster.choices.task_count, task => Size(task)).sorted_by(task => ranks[task])
}
