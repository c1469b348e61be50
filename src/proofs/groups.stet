// Why independent groups can be counted apart.
part of groups

proof fn rows_are_the_choices(choices: Choices) {
  claim every person in 0..choices.tasks_of.size {
    every task in 0..choices.task_count {
      ways.allows(choices.rows(), person, task) == choices.tasks_of[person].has(task)
    }
  }
}

proof fn no_draw_without_enough_tasks(choices: Choices, people: [Size], tasks: [Size]) {
  require ways.has_no_repeats(people), ways.has_no_repeats(tasks), tasks.size < people.size
  require every person in people {
    person < choices.tasks_of.size and every task in choices.tasks_of[person] { tasks.has(task) }
  }

  require every task in tasks { task < choices.task_count }
  claim choices.draws() == 0

  prove every person in people { choices.people()[person] == person }
  prove every task in tasks { choices.tasks()[task] == task }

  ways.counts_multiply(choices.rows(), choices.people(), choices.tasks(), people, tasks)
  ways.too_few_tasks(choices.rows(), people, tasks)
}

proof fn a_part_has_its_numbers(all: Partition, part: Int) {
  require 0 <= part < all.parts.size
  claim ways.has_no_repeats(all.parts[part])
  claim every number in all.parts[part] {
    number < all.places.size and all.places[number].part == part
  }

  claim every number in 0..all.places.size {
    all.parts[part].has(number) == (all.places[number].part == part)
  }
}

// The numbers that are left once the first parts have been taken out.
spec fn left_after(all: Partition, parts: Int) -> [Int] {
  if parts <= 0 or parts > all.parts.size { return range_list(0, all.places.size) }
  ways.other_than(left_after(all, parts - 1), all.parts[parts - 1])
}

proof fn the_later_parts_are_left(all: Partition, parts: Int) {
  require 0 <= parts <= all.parts.size
  claim ways.has_no_repeats(left_after(all, parts))
  claim every number in left_after(all, parts) {
    0 <= number < all.places.size and all.places[number].part >= parts
  }

  claim every number in 0..all.places.size {
    if all.places[number].part >= parts { left_after(all, parts).has(number) }
  }

  decreases parts

  if parts > 0 { the_later_parts_are_left(all, parts - 1) }
}

// The ways for all but the first groups to draw among themselves.
spec fn Groups.draws_after(self, choices: Choices, count: Int) -> Int {
  ways.count(choices.rows(), left_after(@people, count), left_after(@tasks, count))
}

spec fn Groups.draws_after_with(self, choices: Choices, count: Int, person: Int, task: Int) -> Int {
  ways.count_with(
    choices.rows(),
    left_after(@people, count),
    left_after(@tasks, count),
    person,
    task,
  )
}

proof fn one_more_group(groups: Groups, choices: Choices, group: Int, person: Size, task: Size) {
  require groups.are_independent(choices), 0 <= group < groups.size()
  claim groups.draws_after(choices, group)
    == groups.draws_in(choices, group) * groups.draws_after(choices, group + 1)
  claim groups.draws_after_with(choices, group, person, task)
    == if groups.people.parts[group].has(person) {
      groups.draws_in_with(choices, group, person, task) * groups.draws_after(choices, group + 1)
    } else {
      groups.draws_in(choices, group) * groups.draws_after_with(choices, group + 1, person, task)
    }

  (people, tasks) = (left_after(groups.people, group), left_after(groups.tasks, group))
  (own_people, own_tasks) = (groups.people.parts[group], groups.tasks.parts[group])
  prove ways.keeps_to(choices.rows(), people, tasks, own_people, own_tasks) by {
    the_later_parts_are_left(groups.people, group)
    the_later_parts_are_left(groups.tasks, group)
  }

  ways.counts_multiply(choices.rows(), people, tasks, own_people, own_tasks)
  ways.pair_counts_multiply(choices.rows(), people, tasks, own_people, own_tasks, person, task)
}

proof fn the_first_groups(groups: Groups, choices: Choices, count: Int, person: Size, task: Size) {
  require groups.are_independent(choices), 0 <= count <= groups.size()
  claim choices.draws()
    == groups.draws_of_first(choices, count) * groups.draws_after(choices, count)
  claim if person < groups.people.places.size and groups.people.places[person].part >= count {
    choices.draws_with(person, task)
      == groups.draws_of_first(choices, count)
        * groups.draws_after_with(choices, count, person, task)
  }

  decreases count

  if count > 0 {
    the_first_groups(groups, choices, count - 1, person, task)
    one_more_group(groups, choices, count - 1, person, task)
    a_part_has_its_numbers(groups.people, count - 1)
  }
}

// The whole list's count is the product of its groups' counts.
pub proof fn the_groups_multiply(groups: Groups, choices: Choices) {
  require groups.are_independent(choices)
  claim choices.draws() == groups.draws_of_first(choices, groups.size())

  the_first_groups(groups, choices, groups.size(), 0, 0)
  the_later_parts_are_left(groups.people, groups.size())
  left = left_after(groups.people, groups.size())
  prove if left.size > 0 { groups.people.places[left[0]].part < groups.size() }
}

// A pair is in the same share of all the draws as of its person's group's, and in none if its task
// is another group's.
pub spec fn depends_on_its_group(
  groups: Groups,
  choices: Choices,
  person: Size,
  task: Size,
) -> Bool {
  row = groups.people.places.get(person) else return false
  column = groups.tasks.places.get(task) else return false
  if row.part != column.part { return choices.draws_with(person, task) == 0 }

  inside = groups.draws_in(choices, row.part)
  if inside == 0 { return choices.draws() == 0 }

  elsewhere = choices.draws() / inside
  choices.draws() == inside * elsewhere
    and choices.draws_with(person, task)
      == groups.draws_in_with(choices, row.part, person, task) * elsewhere
}

pub proof fn a_pair_depends_on_its_group(
  groups: Groups,
  choices: Choices,
  person: Size,
  task: Size,
) {
  require groups.are_independent(choices), person < choices.tasks_of.size, task < choices.task_count

  claim depends_on_its_group(groups, choices, person, task)

  group = groups.people.places[person].part
  the_first_groups(groups, choices, group, person, task)
  one_more_group(groups, choices, group, person, task)
  a_part_has_its_numbers(groups.people, group)
  a_part_has_its_numbers(groups.tasks, group)

  inside = groups.draws_in(choices, group)
  elsewhere = groups.draws_of_first(choices, group) * groups.draws_after(choices, group + 1)

  // The other groups multiply the total and the pair's count by the same number.
  prove choices.draws() == inside * elsewhere
    and choices.draws_with(person, task)
      == groups.draws_in_with(choices, group, person, task) * elsewhere

  // Dividing the total by the group's count gives that number back.
  if inside > 0 { division_is_unique(choices.draws(), inside, elsewhere, 0) }
}

pub proof fn the_total_bounds_a_pair(choices: Choices, person: Size, task: Size) {
  require person < choices.tasks_of.size
  claim choices.draws_with(person, task) <= choices.draws()

  ways.no_count_exceeds_the_total(choices.rows(), choices.people(), choices.tasks(), person, task)
}

pub proof fn the_choices_add_up(choices: Choices, person: Size) {
  require person < choices.tasks_of.size, ways.has_no_repeats(choices.tasks_of[person])
  claim choices.tasks_of[person].sum(task => choices.draws_with(person, task)) == choices.draws()

  rows_are_the_choices(choices)
  prove every task in choices.tasks_of[person] { choices.tasks()[task] == task }
  ways.counts_add_up(choices.rows(), choices.people(), choices.tasks(), person)
  ways.sum_of_part(
    choices.tasks_of[person],
    choices.tasks(),
    task => ways.count_with(choices.rows(), choices.people(), choices.tasks(), person, task),
  )
}
