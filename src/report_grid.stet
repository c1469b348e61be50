// Lays out the grid, which has a row for each person and a column for each task.
part of report

pub fn grid_table(roster: Roster, chances: Grid) -> Text {
  var top: List<Text> = ["Person"]
  for task in chances.tasks { top.push(roster.tasks.spellings[task]) }

  var rows: List<List<Text>> = [top]
  for person, cells in chances.rows {
    rows.push([roster.people.spellings[person]] + cells.map(cell => describe_cell(cell)))
  }

  unicode.format_table(
    rows,
    [unicode.Align.left] + List.filled(chances.tasks.size, unicode.Align.right),
  )
}

fn describe_cell(cell: Chance<percent>?) -> Text {
  // Rounding never passes an open pair off as a barred, impossible or forced one.
  claim (result == "-") == (cell is none)
  claim (result == "0%") == (cell is some(:impossible))
  claim (result == "100%") == (cell is some(:forced))

  chance = cell else return "-"
  match chance {
    :impossible => "0%"
    :remote => "<1%"
    :about(share) => "{share}%"
    :nearly_certain => ">99%"
    :forced => "100%"
  }
}
