// Splits the people into groups whose draws don't depend on each other.
//
// Take any one draw, and point each person at whoever holds a task that they could have instead.
// Every other draw comes from passing tasks around cycles of those arrows, so no task ever leaves
// its strongly connected component. This splits more finely than asking who is linked at all, since
// it also sees through pairs that are allowed but can never be drawn.
//
// How the groups are found isn't proved. They're checked, and it's proved that any which pass that
// check can be counted apart.
part proofs/groups

import graph { Graph, Network }
import ./matrix { Matrix }
import ./partition { Partition }
import ./ways

// People and tasks are numbered from 0. `tasks_of[person]` has each task that the person may take.
pub data Choices { task_count: Size, tasks_of: List<List<Size>> }
  where task_count <= tasks_of.size,
    every tasks in tasks_of {
      every task in tasks { task < task_count }
    }

pub spec fn Choices.rows(self) -> [List<Bool>] {
  @tasks_of.map(tasks => range_list(0, @task_count).map(task => tasks.has(task)))
}

pub spec fn Choices.people(self) -> [Int] { range_list(0, @tasks_of.size) }
pub spec fn Choices.tasks(self) -> [Int] { range_list(0, @task_count) }

// The number of valid draws of the whole list.
pub spec fn Choices.draws(self) -> Int { ways.count(@rows(), @people(), @tasks()) }

// The number of those that give the task to the person.
pub spec fn Choices.draws_with(self, person: Int, task: Int) -> Int {
  ways.count_with(@rows(), @people(), @tasks(), person, task)
}

// A group is a part of the people, who in every draw take just the same part of the tasks between
// them. Those with the fewest choices come first, which makes the bound on their count tightest,
// and so takes the fewest primes.
pub data Groups { people: Partition, tasks: Partition }

pub fn Groups.size(self) -> Size { @people.parts.size }

// Whether each group has as many tasks as people, and nobody may take a later group's task. The
// first group then uses up its own tasks, and so does each of the others in turn.
pub fn Groups.are_independent(self, choices: Choices) -> Bool {
  @people.places.size == choices.tasks_of.size
    and @tasks.places.size == choices.task_count
    and @people.parts.size == @tasks.parts.size
    and (every group, members in @people.parts { members.size == @tasks.parts[group].size })
    and every person, allowed in choices.tasks_of {
      allowed.all(task => @tasks.places[task].part <= @people.places[person].part)
    }
}

// Returns the smallest groups, or none if there's no draw.
pub fn split(choices: Choices) -> Groups? {
  claim if result is some(found) { found.are_independent(choices) } else { choices.draws() == 0 }

  partners = match_up(choices)
  holders = partners[choices.tasks_of.size..]
  arrows = Graph.of_lists(
    choices.tasks_of.map(
      tasks => tasks.filter_map(task => holders[task].map(holder => Int(holder)))
    )
  )

  // If someone is left out, the people whom they point to, however indirectly, hold all the tasks
  // that any of them could have.
  if partners[..choices.tasks_of.size].find(none) is some(left_out) {
    stuck = Set.of(arrows.reachable([left_out]).map(person => Size(person)))
    if not have_too_few_tasks(choices, stuck) { panic("there's a reason that there's no draw") }
    return none
  }

  found = group_by_component(
    choices,
    holders.filter_map(holder => holder),
    arrows.strongly_connected_components(),
  )
  if not found.are_independent(choices) { panic("the groups are independent") }
  found
}

// Matches as many people with tasks as can be. Returns each person's partner, and then each task's.
fn match_up(choices: Choices) -> List<u32?> {
  people_count = choices.tasks_of.size
  var edges = List<(Int, Int)>()
  for person, tasks in choices.tasks_of {
    for task in tasks { edges.push((person, people_count + task)) }
  }

  network = Network.undirected(people_count + choices.task_count, edges)
    else panic("each edge joins a person to a task")
  network.maximum_matching()
}

// Whether these people have fewer choices between them than there are of them.
fn have_too_few_tasks(choices: Choices, people: Set<Size>) -> Bool {
  claim if result { choices.draws() == 0 }

  members = people.keys()
  tasks = Set.of(members.flat_map(person => choices.tasks_of[person])).keys()
  prove if tasks.size < members.size { choices.draws() == 0 } by {
    no_draw_without_enough_tasks(choices, members, tasks)
  }

  tasks.size < members.size
}

// A component's label is above those of the components that it points to, so that's their order.
fn group_by_component(choices: Choices, holders: [u32], components: graph.Components) -> Groups {
  labels = components.labels[..]
  var people = List.filled(components.count, List<Size>())
  var tasks = List.filled(components.count, List<Size>())
  for person, label in labels { people[label].push(person) }
  for task, holder in holders { tasks[labels[holder]].push(task) }
  for label, edit members in people {
    members.sort_by(
      person => choices.tasks_of[person].count(task => labels[holders[task]] == label)
    )
  }

  Groups {
    people: Partition.of(labels.size, people) else panic("each person is in one group"),
    tasks: Partition.of(holders.size, tasks) else panic("each task is in one group"),
  }
}

// The number of ways for one group to draw among itself.
pub spec fn Groups.draws_in(self, choices: Choices, group: Int) -> Int {
  if not 0 <= group < min(@people.parts.size, @tasks.parts.size) { return 1 }
  ways.count(choices.rows(), @people.parts[group], @tasks.parts[group])
}

// The number of ways for the person's group to draw among itself that give them the task.
pub spec fn Groups.draws_in_with(
  self,
  choices: Choices,
  group: Int,
  person: Int,
  task: Int,
) -> Int {
  if not 0 <= group < min(@people.parts.size, @tasks.parts.size) { return 0 }
  ways.count_with(choices.rows(), @people.parts[group], @tasks.parts[group], person, task)
}

// The product of the first groups' counts.
pub spec fn Groups.draws_of_first(self, choices: Choices, count: Int) -> Int {
  if count <= 0 { return 1 }
  @draws_of_first(choices, count - 1) * @draws_in(choices, count - 1)
}

// Returns the pairs that are allowed within a group, with its people and tasks in their order.
pub fn Groups.matrix(self, choices: Choices, group: Size) -> Matrix {
  require group < @size(), @people.parts[group].size <= matrix.max_size
  proved require @are_independent(choices)
  claim result.size() == @people.parts[group].size
  claim result.draws() == @draws_in(choices, group)
  claim every row, person in @people.parts[group] {
    every column, task in @tasks.parts[group] {
      result.draws_with(row, column) == @draws_in_with(choices, group, person, task)
    }
  }

  tasks = @tasks.parts[group]

  // allow(slow-guard): it looks at no more than 32 rows.
  found = Matrix {
    rows: @people.parts[group].map(person => tasks.map(task => choices.tasks_of[person].has(task))),
  }

  proof a_part_has_its_numbers(@people, group)
  proof a_part_has_its_numbers(@tasks, group)
  proof ways.numbering_is_ignored(
    found.rows,
    found.numbers(),
    found.numbers(),
    choices.rows(),
    @people.parts[group],
    tasks,
  )
  found
}
