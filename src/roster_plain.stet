// Reads a plain list, which has a line such as `Ann: Bob, Cy` for each person.
part of roster

fn parse_plain(lines: [[u8]]) -> Roster {
  var people = Names(), tasks = Names(), allowed = List<Set<Size>>()
  for index, line in lines {
    entry = parse_plain_line(line) catch problem { fail ListError.bad_line(index + 1, problem) }
    (name, choices) = entry else continue
    person = people.find_or_add(name)
    allowed.grow_to(people.spellings.size, Set())
    for choice in choices { allowed[person].add(tasks.find_or_add(choice)) }
  }

  task_count = tasks.spellings.size
  if allowed.is_empty() { fail ListError.nobody }
  if task_count > allowed.size { fail ListError.spare_tasks(people, tasks) }

  Roster {
    people,
    tasks,
    // allow(slow-guard): it is one more pass over the pairs that were just read.
    choices: Choices { task_count, tasks_of: allowed.map(set => set.keys()) },
    form: :plain,
  }
}

// Returns a person and their choices, or none for a blank line or a comment.
fn parse_plain_line(bytes: [u8]) -> (Str, List<Str>)? {
  (person, choices) = split_at_colon(try line_text(bytes)) else fail LineProblem.no_colon
  if is_exchange_heading(person) { fail LineProblem.needs_exchange }
  (parse_name(person), choices)
}
