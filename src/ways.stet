// What it means to count draws. Every claim about a count is in these terms, and none of this runs.
//
// `rows[person][task]` says whether that pair is allowed. People and tasks are given as lists of
// their numbers, so that the same count covers a whole list and any part of it.
part proofs/ways

pub spec fn allows(rows: [List<Bool>], person: Int, task: Int) -> Bool {
  0 <= person < rows.size and 0 <= task < rows[person].size and rows[person][task]
}

pub spec fn all_but(numbers: [Int], left_out: Int) -> [Int] {
  numbers.filter(number => number != left_out)
}

// The number of ways to give each of the people a different one of the tasks, that they may take.
pub spec fn count(rows: [List<Bool>], people: [Int], tasks: [Int]) -> Int {
  claim result >= 0
  decreases people.size

  if people.size == 0 { return 1 }

  tasks.sum(task => {
    if allows(rows, people[0], task) { count(rows, people[1..], all_but(tasks, task)) } else { 0 }
  })
}

// The number of those ways in which this person has this task.
pub spec fn count_with(
  rows: [List<Bool>],
  people: [Int],
  tasks: [Int],
  person: Int,
  task: Int,
) -> Int {
  claim result >= 0

  if not (tasks.has(task) and allows(rows, person, task)) { return 0 }
  count(rows, all_but(people, person), all_but(tasks, task))
}

pub spec fn has_no_repeats(numbers: [Int]) -> Bool {
  every j in 0..numbers.size {
    every i in 0..j { numbers[i] != numbers[j] }
  }
}
