// Finds the pairs that the organizer asks about.
import ./groups { Choices }
import ./matrix { Pair }
import ./roster { Roster }

// Each holds the name as it was typed.
pub type UnknownName = person(Text) | task(Text) | away(Text)

// `Ann:Bob` asks about that pair, whether it's allowed or not. `Ann` asks about all her choices.
pub fn pairs_for(roster: Roster, request: Str) -> List<Pair> {
  (person_name, task_name) = request.cut(':')
  if roster.is_away(person_name) { fail UnknownName.away(person_name) }
  if task_name is some(drawn) and roster.is_away(drawn) { fail UnknownName.away(drawn) }

  person = roster.people.find(person_name) else fail UnknownName.person(person_name)
  name = task_name else return allowed_for(roster, person)
  task = roster.tasks.find(name) else fail UnknownName.task(name)
  [Pair { person, task }]
}

// Whether these are all the allowed pairs, and no others.
pub spec fn are_the_allowed_pairs(pairs: [Pair], choices: Choices) -> Bool {
  every pair: Pair {
    pairs.has(pair)
      == (pair.person < choices.tasks_of.size and choices.tasks_of[pair.person].has(pair.task))
  }
}

pub fn all_allowed(roster: Roster) -> List<Pair> {
  claim are_the_allowed_pairs(result, roster.choices)

  var pairs = List<Pair>()
  for person in 0..roster.choices.tasks_of.size { pairs.append(allowed_for(roster, person)) }
  pairs
}

fn allowed_for(roster: Roster, person: Size) -> List<Pair> {
  roster.choices.tasks_of[person].map(task => Pair { person, task })
}
