import ./plain { Sample }

fn choices_of(rows: [List<Bool>]) -> Choices {
  Choices { task_count: rows.size, tasks_of: plain.allowed_tasks(rows) }
}

fn groups_of(people: List<List<Size>>, tasks: List<List<Size>>) -> Groups {
  size = people.sum(members => members.size)
  Groups {
    people: Partition.of(size, people) else panic("each person is listed once"),
    tasks: Partition.of(size, tasks) else panic("each task is listed once"),
  }
}

test "the groups' counts multiply to the whole count" (sample: Sample) {
  choices = choices_of(sample.rows())
  groups = split(choices) else {
    expect plain.count_draws(sample.rows()) == 0
    return
  }

  var product: i128 = 1
  for group in 0..groups.size() {
    product *= plain.count_draws(groups.matrix(choices, group).rows)
  }

  expect product > 0 and product == plain.count_draws(sample.rows())
}

test "an allowed pair is inside a group just if some draw has it" (sample: Sample) {
  rows = sample.rows()
  choices = choices_of(rows)
  groups = split(choices) else return
  for person, tasks in choices.tasks_of {
    for task in tasks {
      is_inside = groups.people.places[person].part == groups.tasks.places[task].part
      expect is_inside == (plain.count_pair_draws(rows, person, task) > 0)
    }
  }
}

test "a pair that can't be drawn doesn't join two groups" {
  choices = Choices { task_count: 4, tasks_of: [[1, 3, 0], [0, 2], [3, 1], [2, 0]] }
  expect split(choices) == groups_of([[1, 3], [0, 2]], [[0, 2], [1, 3]])
}

test "there's no draw with too few tasks" {
  expect split(Choices { task_count: 1, tasks_of: [[0], [0]] }) is none
}

test "those with the fewest choices come first" {
  choices = Choices { task_count: 3, tasks_of: [[0, 1, 2], [0, 1], [1, 2]] }
  expect split(choices) == groups_of([[1, 2, 0]], [[0, 1, 2]])
}

test "the check rejects groups that are out of order, uneven or tied together" {
  choices = Choices { task_count: 3, tasks_of: [[0, 1], [0, 1], [0, 2]] }
  expect groups_of([[0, 1], [2]], [[0, 1], [2]]).are_independent(choices)
  expect not groups_of([[2], [0, 1]], [[2], [0, 1]]).are_independent(choices)
  expect not groups_of([[0], [1, 2]], [[0, 1], [2]]).are_independent(choices)
  expect not groups_of([[0], [1], [2]], [[0], [1], [2]]).are_independent(choices)
  expect not groups_of([[0, 1]], [[0, 1]]).are_independent(choices)
}

test "the check for no draw takes more people than their choices" {
  choices = Choices { task_count: 3, tasks_of: [[0], [0], [0, 1, 2]] }
  expect have_too_few_tasks(choices, Set.of([0, 1]))
  expect not have_too_few_tasks(choices, Set.of(each([], [0], [0, 1, 2])))
}
