import ./plain { Sample }

fn choices_of(rows: [List<Bool>]) -> Choices {
  Choices { task_count: rows.size, tasks_of: plain.allowed_tasks(rows) }
}

test "the groups' counts multiply to the whole count" (sample: Sample) {
  choices = choices_of(sample.rows())
  groups = split(choices) else {
    expect plain.count_draws(sample.rows()) == 0
    return
  }

  var product: i128 = 1
  for group in groups { product *= plain.count_draws(group.matrix(choices).rows) }
  expect product > 0 and product == plain.count_draws(sample.rows())
}

test "an allowed pair is inside a group just if some draw has it" (sample: Sample) {
  rows = sample.rows()
  choices = choices_of(rows)
  groups = split(choices) else return
  for person, tasks in choices.tasks_of {
    for task in tasks {
      is_inside = groups.any(group => group.people.has(person) and group.tasks.has(task))
      expect is_inside == (plain.count_pair_draws(rows, person, task) > 0)
    }
  }
}

test "a pair that can't be drawn doesn't join two groups" {
  choices = Choices { task_count: 4, tasks_of: [[1, 3, 0], [0, 2], [3, 1], [2, 0]] }
  expect split(choices)
    == [Group { people: [0, 2], tasks: [1, 3] }, Group { people: [1, 3], tasks: [0, 2] }]
}

test "there's no draw with too few tasks" {
  expect split(Choices { task_count: 1, tasks_of: [[0], [0]] }) is none
}

test "those with the fewest choices come first" {
  choices = Choices { task_count: 3, tasks_of: [[0, 1, 2], [0, 1], [1, 2]] }
  expect split(choices) == [Group { people: [1, 2, 0], tasks: [0, 1, 2] }]
}
