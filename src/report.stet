// The words that the organizer reads.
import big { Nat }
import unicode
import ./matrix
import ./odds { Chance }
import ./requests { UnknownName }
import ./roster { ListError, Names, Roster }
import ./tally { GroupTooLarge, Pair, Tally }

pub fn summary(roster: Roster, tally: Tally) -> Text {
  people = roster.people.spellings.size.with_noun("person", "people")
  tasks = roster.tasks.spellings.size.with_noun("task", "tasks")
  "{people}, {tasks}{describe_groups(tally.group_sizes)}\nValid draws: {with_commas(tally.total)}\n"
}

fn describe_groups(sizes: [Size]) -> Text {
  if sizes.size < 2 { return "" }
  ", {sizes.size.with_commas()} independent groups"
}

// Returns a table with a row for each of the pairs that the tally counted.
pub fn pair_table(roster: Roster, pairs: [Pair], tally: Tally) -> Text {
  require pairs.size == tally.pair_counts.size

  var rows: List<List<Text>> = [["Person", "Task", "Draws", "Odds", "Chance"]]
  for index, pair in pairs {
    count = tally.pair_counts[index]
    rows.push([
      roster.people.spellings[pair.person],
      roster.tasks.spellings[pair.task],
      with_commas(count),
      describe_odds(count, tally.total),
      // allow(slow-guard): comparing two counts is quicker than printing one.
      describe_chance(odds.chance(count, tally.total)),
    ])
  }

  unicode.format_table(rows, [:left, :left, :right, :right, :right])
}

fn describe_odds(count: Nat, total: Nat) -> Text {
  if total.is_zero() { return "-" }  // With no draw to pick, there are no odds.

  fraction = odds.fraction(count, total)
  "{fraction.numerator}/{fraction.denominator}"
}

fn describe_chance(chance: Chance) -> Text {
  match chance {
    :impossible => "impossible"
    :remote => "<0.01%"
    :about(points) => "{points / 100}.{(points % 100).zero_pad(2)}%"
    :nearly_certain => ">99.99%"
    :forced => "forced"
  }
}

fn with_commas(number: Nat) -> Text {
  digits = number.decimal()
  var text = ""
  for at in 0..digits.size {
    if at > 0 and (digits.size - at) % 3 == 0 { text.push(',') }
    text.add(digits[at..at + 1])
  }

  text
}

pub fn list_error(error: ListError) -> Text {
  match error {
    :bad_line(number, problem) => "line {number}: {problem.message}"
    :nobody => "the list has nobody in it"
    :spare_tasks(people, tasks) => spare_tasks(people, tasks)
  }
}

fn spare_tasks(people: Names, tasks: Names) -> Text {
  counts = "{tasks.spellings.size} tasks for {people.spellings.size.with_noun("person", "people")}"
  message = "there are {counts}, but a draw has to give out every task"

  // If people are drawing each other, the spare task is probably a misspelled person.
  strangers = tasks.spellings.filter(name => people.find(name) is none)
  if strangers.size == tasks.spellings.size { return message }
  "{message}. These have no line of their own: {strangers.join(", ")}"
}

pub fn group_too_large(roster: Roster, group: GroupTooLarge) -> Text {
  first = roster.people.spellings[group.people[0]]
  "{first} is in a group of {group.people.size} people whose draws depend on each other, "
    + "and the most that can be counted is {matrix.max_size}"
}

pub fn unknown_name(unknown: UnknownName) -> Text {
  match unknown {
    :person(name) => "\"{name}\" has no line in the list"
    :task(name) => "\"{name}\" isn't among anyone's choices"
  }
}
