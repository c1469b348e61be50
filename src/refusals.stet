// The wording of each refusal. That of a line that can't be read is in `syntax.LineProblem`.
import ./grid
import ./matrix
import ./names { Names, spelling_in_request }
import ./requests { UnknownName }
import ./roster { ListError, Roster }
import ./tally { GroupTooLarge }

pub fn list_error(error: ListError) -> Text {
  match error {
    :bad_line(number, problem) => "line {number}: {problem.message}"
    :nobody => "the list has nobody in it"
    :spare_tasks(people, tasks) => spare_tasks(people, tasks)
    :introduced_twice(number, name) => "line {number}: \"{name}\" is introduced twice"
    :name_like_comment(number, name) =>
      "line {number}: \"{name}\" can't be a name, since a line that begins with `#` is a comment"
    :not_introduced(number, name) => "line {number}: {not_introduced(name)}"
    :too_many_people(count) => "the exchange introduces {count.with_commas()} people, "
      + "and the most that it may is {roster.max_introduced.with_commas()}"
    :nobody_takes_part => "nobody takes part in the exchange"
  }
}

fn not_introduced(name: Str) -> Text {
  "\"{name}\" isn't introduced on any `people:` or `household:` line"
}

fn spare_tasks(people: Names, tasks: Names) -> Text {
  counts = "{tasks.spellings.size} tasks for {people.spellings.size.with_noun("person", "people")}"
  message = "there are {counts}, but a draw has to give out every task"

  // If people are drawing each other, the spare task is probably a misspelled person.
  strangers = tasks.spellings.filter(name => people.find(name) is none)
  if strangers.size == tasks.spellings.size { return message }
  "{message}. These have no line of their own: {strangers.join(", ")}"
}

pub fn group_too_large(roster: Roster, group: GroupTooLarge) -> Text {
  first = roster.people.spellings[group.people[0]]
  "{first} is in a group of {group.people.size} people whose draws depend on each other, "
    + "and the most that can be counted is {matrix.max_size}"
}

pub fn grid_too_large(roster: Roster) -> Text {
  "the grid would have rows for {roster.people.spellings.size.with_commas()} people, "
    + "and the most that it may have is {grid.max_rows}"
}

pub fn unknown_name(roster: Roster, unknown: UnknownName) -> Text {
  name = match unknown {
    :person(typed) | :task(typed) | :away(typed) => spelling_in_request(typed)
  }

  match unknown {
    :away(_) => "\"{name}\" is away, and neither draws nor is drawn"
    :person(_) | :task(_) if roster.form is :exchange(_) => not_introduced(name)
    :person(_) => "\"{name}\" has no line in the list"
    :task(_) => "\"{name}\" isn't among anyone's choices"
  }
}
