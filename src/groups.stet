// Splits the people into groups whose draws don't depend on each other.
//
// Take any one draw, and point each person at whoever holds a task that they could have instead.
// Every other draw comes from passing tasks around cycles of those arrows, so no task ever leaves
// its strongly connected component. This splits more finely than asking who is linked at all, since
// it also sees through pairs that are allowed but can never be drawn.
import graph { Graph, Network }
import ./matrix { Matrix }

// People and tasks are numbered from 0. `tasks_of[person]` has each task that the person may take.
pub data Choices { task_count: Size, tasks_of: List<List<Size>> }
  where task_count <= tasks_of.size,
    every tasks in tasks_of {
      every task in tasks { task < task_count }
    }

// People who, in every draw, take just these tasks between them. Those with the fewest choices come
// first, which makes the bound on their count tightest, and so takes the fewest primes.
pub data Group { people: List<Size>, tasks: List<Size> } where people.size == tasks.size

// Returns the smallest such groups, or none if there's no draw.
pub fn split(choices: Choices) -> List<Group>? {
  holders = try find_draw(choices)
  arrows = Graph.of_lists(choices.tasks_of.map(tasks => tasks.map(task => Int(holders[task]))))
  labels = arrows.strongly_connected_components().labels

  var people = Map<u32, List<Size>>(), tasks = Map<u32, List<Size>>()
  for person, label in labels { people.get_or_insert(label, []).push(person) }
  for task, holder in holders { tasks.get_or_insert(labels[holder], []).push(task) }
  people.map((label, members) => Group {
    people: members.sorted_by(person => {
      choices.tasks_of[person].count(task => labels[holders[task]] == label)
    }),
    tasks: tasks.get(label) else panic("each person holds a task"),
  })
}

// Returns who holds each task in some valid draw, if there is one.
fn find_draw(choices: Choices) -> List<Size>? {
  people_count = choices.tasks_of.size
  var edges = List<(Int, Int)>()
  for person, tasks in choices.tasks_of {
    for task in tasks { edges.push((person, people_count + task)) }
  }

  network = Network.undirected(people_count + choices.task_count, edges)
    else panic("each edge joins a person to a task")
  partners = network.maximum_matching()
  holders = partners[people_count..].filter_map(partner => partner.map(person => Size(person)))
  if holders.size == people_count { holders } else { none }
}

// Returns the pairs that are allowed within the group, with its people and tasks in their order.
pub fn Group.matrix(self, choices: Choices) -> Matrix {
  require @people.size <= matrix.max_size

  // allow(slow-guard): it looks at no more than 32 rows.
  Matrix { rows: @people.map(person => @tasks.map(task => choices.tasks_of[person].has(task))) }
}
