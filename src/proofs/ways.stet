// Facts about the number of ways to draw.
part of ways

proof fn leaving_out(numbers: [Int], at: Int) {
  require has_no_repeats(numbers), 0 <= at < numbers.size
  claim all_but(numbers, numbers[at]) == numbers[..at] + numbers[at + 1..]
}

pub proof fn what_is_left(numbers: [Int], left_out: Int) {
  require has_no_repeats(numbers)
  claim has_no_repeats(all_but(numbers, left_out))
  claim all_but(numbers, left_out).size == numbers.size - Int(numbers.has(left_out))
}

proof fn leaving_out_two(numbers: [Int], first: Int, second: Int) {
  claim all_but(all_but(numbers, first), second) == all_but(all_but(numbers, second), first)
}

// The ways in which two people have these two tasks.
spec fn count_with_two(
  rows: [List<Bool>],
  people: [Int],
  tasks: [Int],
  first: Int,
  first_task: Int,
  second: Int,
  second_task: Int,
) -> Int {
  if not allows(rows, first, first_task) { return 0 }
  count_with(rows, all_but(people, first), all_but(tasks, first_task), second, second_task)
}

spec fn sum_for(rows: [List<Bool>], people: [Int], tasks: [Int], person: Int) -> Int {
  tasks.sum(task => count_with(rows, people, tasks, person, task))
}

proof fn first_counts_add_up(rows: [List<Bool>], people: [Int], tasks: [Int]) {
  require has_no_repeats(people), people.size > 0
  claim count(rows, people, tasks) == sum_for(rows, people, tasks, people[0])
}

// If a second person's counts add up once the first has a task, they share out that pair's count.
proof fn shared_out(
  rows: [List<Bool>],
  people: [Int],
  tasks: [Int],
  first: Int,
  task: Int,
  second: Int,
) {
  require tasks.has(task)
  require count(rows, all_but(people, first), all_but(tasks, task))
    == sum_for(rows, all_but(people, first), all_but(tasks, task), second)
  claim count_with(rows, people, tasks, first, task)
    == tasks.sum(other => count_with_two(rows, people, tasks, first, task, second, other))

  if allows(rows, first, task) {
    filter_sum(
      tasks,
      number => number != task,
      other => count_with(rows, all_but(people, first), all_but(tasks, task), second, other),
    )
    sum_same(
      tasks,
      other => if other != task {
        count_with(rows, all_but(people, first), all_but(tasks, task), second, other)
      } else {
        0
      },
      other => count_with_two(rows, people, tasks, first, task, second, other),
    )
  }
}

// Any one person's counts add up to the total, and not only the first's.
pub proof fn counts_add_up(rows: [List<Bool>], people: [Int], tasks: [Int], person: Int) {
  require has_no_repeats(people), people.has(person)
  claim count(rows, people, tasks) == sum_for(rows, people, tasks, person)
  decreases people.size

  first_counts_add_up(rows, people, tasks)
  first = people[0]
  if first != person {
    // Both sums add up the ways for each two tasks of the first person's and this one's.
    what_is_left(people, first)
    prove every a in tasks {
      count_with(rows, people, tasks, first, a)
        == tasks.sum(b => count_with_two(rows, people, tasks, first, a, person, b))
    } by {
      counts_add_up(rows, all_but(people, first), all_but(tasks, a), person)
      shared_out(rows, people, tasks, first, a, person)
    }

    prove every b in tasks {
      count_with(rows, people, tasks, person, b)
        == tasks.sum(a => count_with_two(rows, people, tasks, first, a, person, b))
    } by {
      counts_add_up(rows, all_but(people, person), all_but(tasks, b), first)
      shared_out(rows, people, tasks, person, b, first)
      prove every a in tasks {
        count_with_two(rows, people, tasks, first, a, person, b)
          == count_with_two(rows, people, tasks, person, b, first, a)
      } by {
        leaving_out_two(tasks, a, b)
      }
    }

    sum_by_rows_or_columns(
      tasks,
      tasks,
      (a, b) => count_with_two(rows, people, tasks, first, a, person, b),
      a => count_with(rows, people, tasks, first, a),
      b => count_with(rows, people, tasks, person, b),
    )
  }
}

pub proof fn no_count_exceeds_the_total(
  rows: [List<Bool>],
  people: [Int],
  tasks: [Int],
  person: Int,
  task: Int,
) {
  require has_no_repeats(people), people.has(person)
  claim count_with(rows, people, tasks, person, task) <= count(rows, people, tasks)

  counts_add_up(rows, people, tasks, person)
}

pub proof fn at_most_for_each_choice(rows: [List<Bool>], people: [Int], tasks: [Int], most: Int) {
  require people.size > 0
  require every task in tasks { count(rows, people[1..], all_but(tasks, task)) <= most }
  claim count(rows, people, tasks) <= most * tasks.count(task => allows(rows, people[0], task))

  chosen = tasks.filter(task => allows(rows, people[0], task))
  sum_bounds(chosen, task => count(rows, people[1..], all_but(tasks, task)), 0, most)
}

pub spec fn other_than(numbers: [Int], left_out: [Int]) -> [Int] {
  numbers.filter(number => not left_out.has(number))
}

pub spec fn is_part_of(part: [Int], whole: [Int]) -> Bool {
  has_no_repeats(part) and has_no_repeats(whole) and every number in part { whole.has(number) }
}

// Whether some of the people may take none of the tasks but some of them.
pub spec fn keeps_to(
  rows: [List<Bool>],
  people: [Int],
  tasks: [Int],
  some_people: [Int],
  some_tasks: [Int],
) -> Bool {
  is_part_of(some_people, people)
    and is_part_of(some_tasks, tasks)
    and every person in some_people {
      every task in tasks {
        if allows(rows, person, task) { some_tasks.has(task) }
      }
    }
}

proof fn sum_without_one(numbers: [Int], number: Int, f: fn(Int) -> Int) {
  require has_no_repeats(numbers), numbers.has(number)
  claim numbers.sum(f) == all_but(numbers, number).sum(f) + f(number)

  if numbers.find(number) is some(at) { leaving_out(numbers, at) }
}

pub proof fn sum_of_part(part: [Int], whole: [Int], f: fn(Int) -> Int) {
  require is_part_of(part, whole), every number in whole { part.has(number) or f(number) == 0 }
  claim whole.sum(f) == part.sum(f)
  decreases part.size

  if part.size > 0 {
    what_is_left(part, part[0])
    what_is_left(whole, part[0])
    sum_without_one(part, part[0], f)
    sum_without_one(whole, part[0], f)
    sum_of_part(all_but(part, part[0]), all_but(whole, part[0]), f)
  }
}

proof fn leaving_out_of_both(numbers: [Int], part: [Int], left_out: Int) {
  claim if part.has(left_out) {
    other_than(all_but(numbers, left_out), all_but(part, left_out)) == other_than(numbers, part)
  }

  claim if not part.has(left_out) {
    other_than(all_but(numbers, left_out), part) == all_but(other_than(numbers, part), left_out)
  }

  decreases numbers.size

  if numbers.size > 0 { leaving_out_of_both(numbers[1..], part, left_out) }
}

// People who keep to no more tasks than there are of them leave none of those to anyone else, so
// their draws and the others' multiply.
pub proof fn counts_multiply(
  rows: [List<Bool>],
  people: [Int],
  tasks: [Int],
  some_people: [Int],
  some_tasks: [Int],
) {
  require keeps_to(rows, people, tasks, some_people, some_tasks),
    some_tasks.size <= some_people.size
  claim count(rows, people, tasks)
    == count(rows, some_people, some_tasks)
      * count(rows, other_than(people, some_people), other_than(tasks, some_tasks))
  decreases some_people.size

  if some_people.size == 0 {
    filter_all(people, number => not some_people.has(number))
  } else {
    person = some_people[0]
    rest = count(rows, other_than(people, some_people), other_than(tasks, some_tasks))
    counts_add_up(rows, people, tasks, person)
    prove every task in some_tasks {
      count_with(rows, people, tasks, person, task)
        == rest * count_with(rows, some_people, some_tasks, person, task)
    } by {
      without_a_pair(rows, people, tasks, some_people, some_tasks, person, task)
      leaving_out_of_both(people, some_people, person)
      leaving_out_of_both(tasks, some_tasks, task)
      counts_multiply(
        rows,
        all_but(people, person),
        all_but(tasks, task),
        all_but(some_people, person),
        all_but(some_tasks, task),
      )
    }

    sum_of_part(some_tasks, tasks, task => count_with(rows, people, tasks, person, task))
    sum_scaled(
      some_tasks,
      rest,
      task => count_with(rows, some_people, some_tasks, person, task),
      task => count_with(rows, people, tasks, person, task),
    )
  }
}

proof fn without_a_pair(
  rows: [List<Bool>],
  people: [Int],
  tasks: [Int],
  some_people: [Int],
  some_tasks: [Int],
  person: Int,
  task: Int,
) {
  require keeps_to(rows, people, tasks, some_people, some_tasks)
  claim keeps_to(
    rows,
    all_but(people, person),
    all_but(tasks, task),
    all_but(some_people, person),
    all_but(some_tasks, task),
  )

  what_is_left(people, person)
  what_is_left(tasks, task)
  what_is_left(some_people, person)
  what_is_left(some_tasks, task)
}

pub proof fn too_few_tasks(rows: [List<Bool>], people: [Int], tasks: [Int]) {
  require tasks.size < people.size, has_no_repeats(tasks)
  claim count(rows, people, tasks) == 0
  decreases people.size

  prove every task in tasks { count(rows, people[1..], all_but(tasks, task)) == 0 } by {
    too_few_tasks(rows, people[1..], all_but(tasks, task))
  }
}

// The same for the draws that have one pair. There are none if just one of the pair is in the part.
pub proof fn pair_counts_multiply(
  rows: [List<Bool>],
  people: [Int],
  tasks: [Int],
  some_people: [Int],
  some_tasks: [Int],
  person: Int,
  task: Int,
) {
  require keeps_to(rows, people, tasks, some_people, some_tasks),
    some_tasks.size == some_people.size

  spec other_people = other_than(people, some_people)
  spec other_tasks = other_than(tasks, some_tasks)
  claim count_with(rows, people, tasks, person, task)
    == if some_people.has(person) {
      count_with(rows, some_people, some_tasks, person, task)
        * count(rows, other_people, other_tasks)
    } else {
      count(rows, some_people, some_tasks)
        * count_with(rows, other_people, other_tasks, person, task)
    }

  if tasks.has(task) and allows(rows, person, task) {
    without_a_pair(rows, people, tasks, some_people, some_tasks, person, task)
    what_is_left(some_people, person)
    what_is_left(some_tasks, task)
    leaving_out_of_both(people, some_people, person)
    leaving_out_of_both(tasks, some_tasks, task)
    counts_multiply(
      rows,
      all_but(people, person),
      all_but(tasks, task),
      all_but(some_people, person),
      all_but(some_tasks, task),
    )
    if some_tasks.has(task) and not some_people.has(person) {
      too_few_tasks(rows, some_people, all_but(some_tasks, task))
    }
  }
}

// Whether two lists of people and tasks allow the same pairs, place for place.
pub spec fn are_alike(
  rows: [List<Bool>],
  people: [Int],
  tasks: [Int],
  other_rows: [List<Bool>],
  other_people: [Int],
  other_tasks: [Int],
) -> Bool {
  people.size == other_people.size
    and tasks.size == other_tasks.size
    and has_no_repeats(people)
    and has_no_repeats(other_people)
    and has_no_repeats(tasks)
    and has_no_repeats(other_tasks)
    and every i in 0..people.size {
      every j in 0..tasks.size {
        allows(rows, people[i], tasks[j]) == allows(other_rows, other_people[i], other_tasks[j])
      }
    }
}

proof fn alike_without_a_pair(
  rows: [List<Bool>],
  people: [Int],
  tasks: [Int],
  other_rows: [List<Bool>],
  other_people: [Int],
  other_tasks: [Int],
  i: Int,
  j: Int,
) {
  require are_alike(rows, people, tasks, other_rows, other_people, other_tasks),
    0 <= i < people.size,
    0 <= j < tasks.size
  claim are_alike(
    rows,
    all_but(people, people[i]),
    all_but(tasks, tasks[j]),
    other_rows,
    all_but(other_people, other_people[i]),
    all_but(other_tasks, other_tasks[j]),
  )

  leaving_out(people, i)
}

// Counts don't depend on how the people and tasks are numbered.
pub proof fn numbering_is_ignored(
  rows: [List<Bool>],
  people: [Int],
  tasks: [Int],
  other_rows: [List<Bool>],
  other_people: [Int],
  other_tasks: [Int],
) {
  require are_alike(rows, people, tasks, other_rows, other_people, other_tasks)
  claim count(rows, people, tasks) == count(other_rows, other_people, other_tasks)
  claim every i in 0..people.size {
    every j in 0..tasks.size {
      count_with(rows, people, tasks, people[i], tasks[j])
        == count_with(other_rows, other_people, other_tasks, other_people[i], other_tasks[j])
    }
  }

  decreases people.size

  prove every i in 0..people.size {
    every j in 0..tasks.size {
      count_with(rows, people, tasks, people[i], tasks[j])
        == count_with(other_rows, other_people, other_tasks, other_people[i], other_tasks[j])
    }
  } by {
    alike_without_a_pair(rows, people, tasks, other_rows, other_people, other_tasks, i, j)
    numbering_is_ignored(
      rows,
      all_but(people, people[i]),
      all_but(tasks, tasks[j]),
      other_rows,
      all_but(other_people, other_people[i]),
      all_but(other_tasks, other_tasks[j]),
    )
  }

  if people.size > 0 {
    first_counts_add_up(rows, people, tasks)
    first_counts_add_up(other_rows, other_people, other_tasks)

    // Both totals are the sum of the first person's counts, and those agree task by task.
    prove tasks.map(task => count_with(rows, people, tasks, people[0], task)) == other_tasks.map(
      task => count_with(other_rows, other_people, other_tasks, other_people[0], task)
    )
  }
}
