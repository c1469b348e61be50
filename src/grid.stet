// Arranges the chances with a row for each person and a column for each task.
import ./groups { Choices }
import ./matrix { Pair }
import ./odds { Chance, percent }
import ./requests
import ./roster { Roster }
import ./tally { Tally }

pub const max_rows = 100

// `rows[person][column]` is about `tasks[column]`, and is none if that pair isn't allowed.
pub data Grid { tasks: List<Size>, rows: List<List<Chance<percent>?>> }

// Whether each person has one row and each task one column, and every cell is right for its pair.
pub spec fn Grid.is_exact(self, choices: Choices) -> Bool {
  @rows.size == choices.tasks_of.size
    and @tasks.size == choices.task_count
    and (every task in 0..choices.task_count { @tasks.has(task) })
    and every person, cells in @rows {
      cells.size == @tasks.size
        and every column, task in @tasks { is_cell_of(cells[column], choices, person, task) }
    }
}

// The scale is spelled out, so that changing `percent` would break this.
spec fn is_cell_of(cell: Chance<100>?, choices: Choices, person: Int, task: Int) -> Bool {
  is_allowed = choices.tasks_of.get(person) is some(listed) and listed.has(task)
  chance = cell else return not is_allowed
  is_allowed and odds.is_chance_of(chance, choices.draws_with(person, task), choices.draws())
}

// `allowed` has all the allowed pairs, in the order that the tally counted them.
pub fn Grid.of(roster: Roster, allowed: [Pair], tally: Tally) -> Grid {
  require allowed.size == tally.findings.size

  spec is_counted = requests.are_the_allowed_pairs(allowed, roster.choices)
    and tally.is_exact(roster.choices, allowed)

  claim if is_counted { result.is_exact(roster.choices) }

  blank_row: List<Chance<percent>?> = List.filled(roster.choices.task_count, none)
  var chances = List.filled(roster.choices.tasks_of.size, blank_row)
  for index, pair in allowed {
    invariant every by_task in chances { by_task.size == roster.choices.task_count }
    invariant if is_counted {
      every person, by_task in chances {
        every task, cell in by_task {
          if allowed[..index].has(Pair { person, task }) {
            is_cell_of(cell, roster.choices, person, task)
          } else {
            cell is none
          }
        }
      }
    }

    finding = tally.findings[index]
    chance = finding.rough_chance()
    chances[pair.person][pair.task] = chance

    spec count = roster.choices.draws_with(pair.person, pair.task)
    proof odds.odds_round_as_the_counts_do(finding, chance, count, roster.choices.draws())
  }

  tasks = column_order(roster)
  Grid { tasks, rows: chances.map(by_task => tasks.map(task => by_task[task])) }
}

// Tasks that have a person's name come first, in the people's order. The sort is stable, so the
// others stay as they were first listed.
fn column_order(roster: Roster) -> List<Size> {
  last = roster.people.spellings.size
  ranks = roster.tasks.spellings.map(name => roster.people.find(name) else last)
  List.filled_by(roster.choices.task_count, task => Size(task)).sorted_by(task => ranks[task])
}
