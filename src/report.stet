// The words that the organizer reads.
import big { Nat }
import ./matrix
import ./roster { ListError, Names, Roster }
import ./tally { GroupTooLarge, Tally }

pub fn summary(roster: Roster, tally: Tally) -> Text {
  people = roster.people.spellings.size.with_noun("person", "people")
  tasks = roster.tasks.spellings.size.with_noun("task", "tasks")
  "{people}, {tasks}{describe_groups(tally.group_sizes)}\nValid draws: {with_commas(tally.total)}\n"
}

fn describe_groups(sizes: [Size]) -> Text {
  if sizes.size < 2 { return "" }
  ", {sizes.size.with_commas()} independent groups"
}

fn with_commas(number: Nat) -> Text {
  digits = number.decimal()
  var text = ""
  for at in 0..digits.size {
    if at > 0 and (digits.size - at) % 3 == 0 { text.push(',') }
    text.add(digits[at..at + 1])
  }

  text
}

pub fn list_error(error: ListError) -> Text {
  match error {
    :bad_line(number, problem) => "line {number}: {problem.message}"
    :nobody => "the list has nobody in it"
    :spare_tasks(people, tasks) => spare_tasks(people, tasks)
  }
}

fn spare_tasks(people: Names, tasks: Names) -> Text {
  counts = "{tasks.spellings.size} tasks for {people.spellings.size.with_noun("person", "people")}"
  message = "there are {counts}, but a draw has to give out every task"

  // If people are drawing each other, the spare task is probably a misspelled person.
  strangers = tasks.spellings.filter(name => people.find(name) is none)
  if strangers.size == tasks.spellings.size { return message }
  "{message}. These have no line of their own: {strangers.join(", ")}"
}

pub fn group_too_large(roster: Roster, group: GroupTooLarge) -> Text {
  first = roster.people.spellings[group.people[0]]
  "{first} is in a group of {group.people.size} people whose draws depend on each other, "
    + "and the most that can be counted is {matrix.max_size}"
}
