// The words that the organizer reads.
import big { Nat }
import unicode
import ./grid { Grid }
import ./matrix { Count, Pair }
import ./names { Names, spelling_in_request }
import ./odds { Chance, Finding, Fraction, basis_points, percent }
import ./requests { UnknownName }
import ./roster { ListError, Roster }
import ./tally { GroupTooLarge, Tally }

pub fn summary(roster: Roster, tally: Tally) -> Text {
  people = roster.people.spellings.size.with_noun("person", "people")
  tasks = roster.tasks.spellings.size.with_noun("task", "tasks")
  "{people}, {tasks}{describe_groups(tally.group_count)}\nValid draws: {with_commas(tally.total)}\n"
}

fn describe_groups(count: Size) -> Text {
  if count < 2 { return "" }
  ", {count.with_commas()} independent groups"
}

// Returns a table with a row for each of the pairs that the tally counted.
pub fn pair_table(roster: Roster, pairs: [Pair], tally: Tally) -> Text {
  require pairs.size == tally.findings.size

  people = padded_names("Person", roster.people, pairs.map(pair => pair.person))
  tasks = padded_names("Task", roster.tasks, pairs.map(pair => pair.task))
  var figures = Figures {}
  for heading in ["Draws", "Odds", "Chance"] { figures.add((edit text) => text.add(heading)) }
  for finding in tally.findings { figures.add_row(finding) }

  var output = people.heading + tasks.heading
  output.reserve((output.size + figures.widths.sum() + 5) * (pairs.size + 1))
  figures.write_row(0, edit output)
  for index, pair in pairs {
    output.add(people.cells[pair.person])
    output.add(tasks.cells[pair.task])
    figures.write_row(index + 1, edit output)
  }

  output
}

// A column of names, each safe to print, and padded as far as the next column.
type NameColumn { heading: Text, cells: List<Text> }

// Measuring a name is slow, so each one that's shown is laid out once, in a table of its own.
fn padded_names(heading: Str, names: Names, shown: [Size]) -> NameColumn {
  numbers = Set.of(shown).keys()
  var rows: List<List<Text>> = [[heading, "|"]]
  for number in numbers { rows.push([names.spellings[number], "|"]) }

  padded: List<Text> = unicode.format_table(rows, []).lines().map(line => line.trim_suffix("|"))
  var cells: List<Text> = List.filled(names.spellings.size, "")
  for row, number in numbers { cells[number] = padded[row + 1] }
  NameColumn { heading: padded[0], cells }
}

const figure_columns = 3

// The cells of the other columns, one after another. They're ASCII, so a cell's width is its size.
type Figures {
  text: Text = "",
  starts: List<Size> = [0],
  widths: [Size; figure_columns] = [0; figure_columns],
}

inline fn Figures.add(edit self, write_cell: fn(edit Text)) {
  start = @text.size
  column = (@starts.size - 1) % figure_columns
  write_cell(edit @text)
  @widths[column] = max(@widths[column], @text.size - start)
  @starts.push(@text.size)
}

fn Figures.add_row(edit self, finding: Finding) {
  @add((edit text) => add_draws(edit text, finding.draws))
  @add((edit text) => add_odds(edit text, finding.odds))
  @add((edit text) => text.add(describe_chance(finding.chance)))
}

fn Figures.write_row(self, row: Size, edit output: Text) {
  for column, width in @widths {
    number = row * figure_columns + column
    cell = @text[@starts[number]..@starts[number + 1]]
    for _ in cell.size..width { output.push(' ') }
    output.add(cell)
    output.add(if column + 1 < figure_columns { "  " } else { "\n" })
  }
}

// Most counts are short enough to be written without long arithmetic.
fn add_draws(edit text: Text, draws: Nat) {
  if draws.to_integer().to_i128() is some(number) and Count.of(number) is some(count) {
    add_with_commas(edit text, count)
  } else {
    text.add(with_commas(draws))
  }
}

fn add_odds(edit text: Text, odds: Fraction?) {
  fraction = odds else return text.add("-")
  add_digits(edit text, fraction.numerator)
  text.push('/')
  add_digits(edit text, fraction.denominator)
}

// Any count is two Ints in this base.
const word_base = 1_000_000_000_000_000_000

fn split_digits(count: Count) -> (Int, Int) {
  if count < word_base { return (0, Int(count)) }

  high = count / word_base
  (Int(high), Int(count - high * word_base))
}

fn add_digits(edit text: Text, count: Count) {
  (high, low) = split_digits(count)
  if high > 0 {
    text.add_int(high)
    for _ in max(low, 1).ilog10()..17 { text.push('0') }
  }

  text.add_int(low)
}

fn add_with_commas(edit text: Text, count: Count) {
  (high, low) = split_digits(count)
  if high == 0 { return text.add(low.with_commas()) }

  text.add(high.with_commas())
  text.add((word_base + low).with_commas()[1..])  // The added 1 keeps the leading zeros.
}

fn describe_chance(chance: Chance<basis_points>) -> Text {
  claim (result == "impossible") == (chance is :impossible)
  claim (result == "forced") == (chance is :forced)

  match chance {
    :impossible => "impossible"
    :remote => "<0.01%"
    :about(points) => "{points / 100}.{(points % 100).zero_pad(2)}%"
    :nearly_certain => ">99.99%"
    :forced => "forced"
  }
}

pub fn grid_table(roster: Roster, chances: Grid) -> Text {
  var top: List<Text> = ["Person"]
  for task in chances.tasks { top.push(roster.tasks.spellings[task]) }

  var rows: List<List<Text>> = [top]
  for person, cells in chances.rows {
    rows.push([roster.people.spellings[person]] + cells.map(cell => describe_cell(cell)))
  }

  unicode.format_table(
    rows,
    [unicode.Align.left] + List.filled(chances.tasks.size, unicode.Align.right),
  )
}

fn describe_cell(cell: Chance<percent>?) -> Text {
  // Rounding never passes an open pair off as a barred, impossible or forced one.
  claim (result == "-") == (cell is none)
  claim (result == "0%") == (cell is some(:impossible))
  claim (result == "100%") == (cell is some(:forced))

  chance = cell else return "-"
  match chance {
    :impossible => "0%"
    :remote => "<1%"
    :about(share) => "{share}%"
    :nearly_certain => ">99%"
    :forced => "100%"
  }
}

fn with_commas(number: Nat) -> Text {
  digits = number.decimal()
  var text = ""
  for at in 0..digits.size {
    if at > 0 and (digits.size - at) % 3 == 0 { text.push(',') }
    text.add(digits[at..at + 1])
  }

  text
}

pub fn list_error(error: ListError) -> Text {
  match error {
    :bad_line(number, problem) => "line {number}: {problem.message}"
    :nobody => "the list has nobody in it"
    :spare_tasks(people, tasks) => spare_tasks(people, tasks)
    :introduced_twice(number, name) => "line {number}: \"{name}\" is introduced twice"
    :name_like_comment(number, name) =>
      "line {number}: \"{name}\" can't be a name, since a line that begins with `#` is a comment"
    :not_introduced(number, name) => "line {number}: {not_introduced(name)}"
    :too_many_people(count) => "the exchange introduces {count.with_commas()} people, "
      + "and the most that it may is {roster.max_introduced.with_commas()}"
    :nobody_takes_part => "nobody takes part in the exchange"
  }
}

fn not_introduced(name: Str) -> Text {
  "\"{name}\" isn't introduced on any `people:` or `household:` line"
}

fn spare_tasks(people: Names, tasks: Names) -> Text {
  counts = "{tasks.spellings.size} tasks for {people.spellings.size.with_noun("person", "people")}"
  message = "there are {counts}, but a draw has to give out every task"

  // If people are drawing each other, the spare task is probably a misspelled person.
  strangers = tasks.spellings.filter(name => people.find(name) is none)
  if strangers.size == tasks.spellings.size { return message }
  "{message}. These have no line of their own: {strangers.join(", ")}"
}

pub fn group_too_large(roster: Roster, group: GroupTooLarge) -> Text {
  first = roster.people.spellings[group.people[0]]
  "{first} is in a group of {group.people.size} people whose draws depend on each other, "
    + "and the most that can be counted is {matrix.max_size}"
}

pub fn grid_too_large(roster: Roster) -> Text {
  "the grid would have rows for {roster.people.spellings.size.with_commas()} people, "
    + "and the most that it may have is {grid.max_rows}"
}

pub fn unknown_name(roster: Roster, unknown: UnknownName) -> Text {
  name = match unknown {
    :person(typed) | :task(typed) | :away(typed) => spelling_in_request(typed)
  }

  match unknown {
    :away(_) => "\"{name}\" is away, and neither draws nor is drawn"
    :person(_) | :task(_) if roster.form is :exchange(_) => not_introduced(name)
    :person(_) => "\"{name}\" has no line in the list"
    :task(_) => "\"{name}\" isn't among anyone's choices"
  }
}
