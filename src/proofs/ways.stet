// Facts about the number of ways to draw.
part of ways

proof fn leaving_out(numbers: [Int], at: Int) {
  require has_no_repeats(numbers), 0 <= at < numbers.size
  claim all_but(numbers, numbers[at]) == numbers[..at] + numbers[at + 1..]

  filter_all(numbers[..at], number => number != numbers[at])
  filter_all(numbers[at + 1..], number => number != numbers[at])
  prove numbers == numbers[..at] + [numbers[at]] + numbers[at + 1..]
}

pub proof fn what_is_left(numbers: [Int], left_out: Int) {
  require has_no_repeats(numbers)
  claim has_no_repeats(all_but(numbers, left_out))
  claim all_but(numbers, left_out).size == numbers.size - Int(numbers.has(left_out))

  if numbers.find(left_out) is some(at) { leaving_out(numbers, at) }
}

proof fn leaving_out_two(numbers: [Int], first: Int, second: Int) {
  claim all_but(all_but(numbers, first), second) == all_but(all_but(numbers, second), first)
}

// The ways in which two people have these two tasks.
spec fn count_with_two(
  rows: [List<Bool>],
  people: [Int],
  tasks: [Int],
  first: Int,
  first_task: Int,
  second: Int,
  second_task: Int,
) -> Int {
  if not allows(rows, first, first_task) { return 0 }
  count_with(rows, all_but(people, first), all_but(tasks, first_task), second, second_task)
}

spec fn sum_for(rows: [List<Bool>], people: [Int], tasks: [Int], person: Int) -> Int {
  tasks.sum(task => count_with(rows, people, tasks, person, task))
}

proof fn first_counts_add_up(rows: [List<Bool>], people: [Int], tasks: [Int]) {
  require has_no_repeats(people), people.size > 0
  claim count(rows, people, tasks) == sum_for(rows, people, tasks, people[0])

  leaving_out(people, 0)
  sum_same(
    tasks,
    task => if allows(rows, people[0], task) {
      count(rows, people[1..], all_but(tasks, task))
    } else {
      0
    },
    task => count_with(rows, people, tasks, people[0], task),
  )
}

// If a second person's counts add up once the first has a task, they share out that pair's count.
proof fn shared_out(
  rows: [List<Bool>],
  people: [Int],
  tasks: [Int],
  first: Int,
  task: Int,
  second: Int,
) {
  require tasks.has(task)
  require count(rows, all_but(people, first), all_but(tasks, task))
    == sum_for(rows, all_but(people, first), all_but(tasks, task), second)
  claim count_with(rows, people, tasks, first, task)
    == tasks.sum(other => count_with_two(rows, people, tasks, first, task, second, other))

  if allows(rows, first, task) {
    filter_sum(
      tasks,
      number => number != task,
      other => count_with(rows, all_but(people, first), all_but(tasks, task), second, other),
    )
    sum_same(
      tasks,
      other => if other != task {
        count_with(rows, all_but(people, first), all_but(tasks, task), second, other)
      } else {
        0
      },
      other => count_with_two(rows, people, tasks, first, task, second, other),
    )
  } else {
    sum_bounds(
      tasks,
      other => count_with_two(rows, people, tasks, first, task, second, other),
      0,
      0,
    )
  }
}

// Any one person's counts add up to the total, and not only the first's.
pub proof fn counts_add_up(rows: [List<Bool>], people: [Int], tasks: [Int], person: Int) {
  require has_no_repeats(people), people.has(person)
  claim count(rows, people, tasks) == sum_for(rows, people, tasks, person)
  decreases people.size

  first_counts_add_up(rows, people, tasks)
  first = people[0]
  if first != person {
    // Both sums add up the ways for each two tasks of the first person's and this one's.
    what_is_left(people, first)
    what_is_left(people, person)
    leaving_out_two(people, first, person)
    prove every a in tasks {
      count_with(rows, people, tasks, first, a)
        == tasks.sum(b => count_with_two(rows, people, tasks, first, a, person, b))
    } by {
      counts_add_up(rows, all_but(people, first), all_but(tasks, a), person)
      shared_out(rows, people, tasks, first, a, person)
    }

    prove every b in tasks {
      count_with(rows, people, tasks, person, b)
        == tasks.sum(a => count_with_two(rows, people, tasks, first, a, person, b))
    } by {
      counts_add_up(rows, all_but(people, person), all_but(tasks, b), first)
      shared_out(rows, people, tasks, person, b, first)
      prove every a in tasks {
        count_with_two(rows, people, tasks, first, a, person, b)
          == count_with_two(rows, people, tasks, person, b, first, a)
      } by {
        leaving_out_two(tasks, a, b)
      }

      sum_same(
        tasks,
        a => count_with_two(rows, people, tasks, first, a, person, b),
        a => count_with_two(rows, people, tasks, person, b, first, a),
      )
    }

    sum_by_rows_or_columns(
      tasks,
      tasks,
      (a, b) => count_with_two(rows, people, tasks, first, a, person, b),
      a => count_with(rows, people, tasks, first, a),
      b => count_with(rows, people, tasks, person, b),
    )
  }
}

pub proof fn no_count_exceeds_the_total(
  rows: [List<Bool>],
  people: [Int],
  tasks: [Int],
  person: Int,
  task: Int,
) {
  require has_no_repeats(people), people.has(person)
  claim count_with(rows, people, tasks, person, task) <= count(rows, people, tasks)

  counts_add_up(rows, people, tasks, person)
  if tasks.find(task) is some(at) {
    sum_without(tasks, at, other => count_with(rows, people, tasks, person, other))
  }
}

pub proof fn at_most_for_each_choice(rows: [List<Bool>], people: [Int], tasks: [Int], most: Int) {
  require people.size > 0
  require every task in tasks { count(rows, people[1..], all_but(tasks, task)) <= most }
  claim count(rows, people, tasks) <= most * tasks.count(task => allows(rows, people[0], task))

  chosen = tasks.filter(task => allows(rows, people[0], task))
  filter_sum(
    tasks,
    task => allows(rows, people[0], task),
    task => count(rows, people[1..], all_but(tasks, task)),
  )
  sum_bounds(chosen, task => count(rows, people[1..], all_but(tasks, task)), 0, most)
}
