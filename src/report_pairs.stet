// Lays out the table that has a row for each pair.
part of report

// Returns a table with a row for each of the pairs that the tally counted.
pub fn pair_table(roster: Roster, pairs: [Pair], tally: Tally) -> Text {
  require pairs.size == tally.findings.size

  people = padded_names("Person", roster.people, pairs.map(pair => pair.person))
  tasks = padded_names("Task", roster.tasks, pairs.map(pair => pair.task))
  var figures = Figures {}
  for heading in ["Draws", "Odds", "Chance"] { figures.add((edit text) => text.add(heading)) }
  for finding in tally.findings { figures.add_row(finding) }

  var output = people.heading + tasks.heading
  output.reserve((output.size + figures.row_size()) * (pairs.size + 1))
  figures.write_row(0, edit output)
  for index, pair in pairs {
    output.add(people.cells[pair.person])
    output.add(tasks.cells[pair.task])
    figures.write_row(index + 1, edit output)
  }

  output
}

// A column of names, each safe to print, and padded as far as the next column.
type NameColumn { heading: Text, cells: List<Text> }

// Measuring a name is slow, so each one that's shown is laid out once, in a table of its own.
fn padded_names(heading: Str, names: Names, shown: [Size]) -> NameColumn {
  numbers = Set.of(shown).keys()

  // `format_table` doesn't pad the end of a line, so "|" stands in for the next column, and is then
  // trimmed off.
  var rows: List<List<Text>> = [[heading, "|"]]
  for number in numbers { rows.push([names.spellings[number], "|"]) }

  padded: List<Text> = unicode.format_table(rows, []).lines().map(line => line.trim_suffix("|"))
  var cells: List<Text> = List.filled(names.spellings.size, "")
  for row, number in numbers { cells[number] = padded[row + 1] }
  NameColumn { heading: padded[0], cells }
}

const figure_columns = 3
const column_gap = "  "

// The cells of the other columns, one after another. They're ASCII, so a cell's width is its size.
type Figures {
  text: Text = "",
  starts: List<Size> = [0],
  widths: [Size; figure_columns] = [0; figure_columns],
}

inline fn Figures.add(edit self, write_cell: fn(edit Text)) {
  start = @text.size
  column = (@starts.size - 1) % figure_columns
  write_cell(edit @text)
  @widths[column] = max(@widths[column], @text.size - start)
  @starts.push(@text.size)
}

fn Figures.add_row(edit self, finding: Finding) {
  @add((edit text) => add_with_commas(edit text, finding.draws))
  @add((edit text) => add_odds(edit text, finding.odds))
  @add((edit text) => text.add(describe_chance(finding.chance)))
}

// How many bytes `write_row` adds.
fn Figures.row_size(self) -> Int {
  @widths.sum() + (figure_columns - 1) * column_gap.size + "\n".size
}

fn Figures.write_row(self, row: Size, edit output: Text) {
  for column, width in @widths {
    number = row * figure_columns + column
    cell = @text[@starts[number]..@starts[number + 1]]
    for _ in cell.size..width { output.push(' ') }
    output.add(cell)
    output.add(if column + 1 < figure_columns { column_gap } else { "\n" })
  }
}

fn add_odds(edit text: Text, odds: Fraction?) {
  fraction = odds else return text.add("-")
  add_digits(edit text, fraction.numerator)
  text.push('/')
  add_digits(edit text, fraction.denominator)
}

fn describe_chance(chance: Chance<basis_points>) -> Text {
  claim (result == "impossible") == (chance is :impossible)
  claim (result == "forced") == (chance is :forced)

  match chance {
    :impossible => "impossible"
    :remote => "<0.01%"
    :about(points) => "{points / 100}.{(points % 100).zero_pad(2)}%"
    :nearly_certain => ">99.99%"
    :forced => "forced"
  }
}
