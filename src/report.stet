// Writes out an answer: its opening lines, and then a table of pairs or a grid.
part report_grid, report_pairs

import unicode
import ./digits { add_digits, add_with_commas, with_commas }
import ./grid { Grid }
import ./matrix { Pair }
import ./names { Names }
import ./odds { Chance, Finding, Fraction, basis_points, percent }
import ./roster { Roster }
import ./tally { Tally }

pub fn summary(roster: Roster, tally: Tally) -> Text {
  people = roster.people.spellings.size.with_noun("person", "people")
  tasks = roster.tasks.spellings.size.with_noun("task", "tasks")
  "{people}, {tasks}{describe_groups(tally.group_count)}\nValid draws: {with_commas(tally.total)}\n"
}

fn describe_groups(count: Size) -> Text {
  if count < 2 { return "" }
  ", {count.with_commas()} independent groups"
}
