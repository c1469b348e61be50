// Works out who may draw whom in an exchange. People are numbered in the order introduced.
import ./groups { Choices }
import ./ways

// What a line says, besides whom it introduces. A household keeps its people apart.
pub type Rule =
  | apart(people: List<Size>)
  | never_draws(person: Size, others: List<Size>)
  | only_draws(person: Size, others: List<Size>)
  | away(people: List<Size>)

// `size` counts everyone who was introduced, even if they're away.
pub data Exchange { size: Size, rules: List<Rule> }

pub spec fn Exchange.takes_part(self, person: Int) -> Bool {
  0 <= person < @size and not @rules.any(rule => rule.excuses(person))
}

spec fn Rule.excuses(self, person: Int) -> Bool { self is :away(people) and people.has(person) }

spec fn Rule.bars(self, person: Int, other: Int) -> Bool {
  match self {
    :apart(people) => people.has(person) and people.has(other)
    :never_draws(who, others) => who == person and others.has(other)
    :only_draws(_, _) | :away(_) => false
  }
}

// One person's `only` lines add up, so it takes all of them to bar a pair.
spec fn Rule.limits(self, person: Int) -> Bool { self is :only_draws(who, _) and who == person }

spec fn Rule.offers(self, person: Int, other: Int) -> Bool {
  self is :only_draws(who, others) and who == person and others.has(other)
}

pub spec fn Exchange.allows(self, person: Int, other: Int) -> Bool {
  person != other
    and @takes_part(person)
    and @takes_part(other)
    and not @rules.any(rule => rule.bars(person, other))
    and if @rules.any(rule => rule.limits(person)) {
      @rules.any(rule => rule.offers(person, other))
    }
}

pub proof fn order_and_repeats_are_ignored(
  one: Exchange,
  another: Exchange,
  person: Int,
  other: Int,
) {
  require one.size == another.size
  require every rule in one.rules { another.rules.has(rule) }
  require every rule in another.rules { one.rules.has(rule) }
  claim one.allows(person, other) == another.allows(person, other)
}

// Returns those who take part, in the order introduced.
pub fn Exchange.participants(self) -> List<Size> {
  claim every person: Size { result.has(person) == @takes_part(person) }
  claim every j in 0..result.size {
    every i in 0..j { result[i] < result[j] }
  }

  var is_away = List.filled(@size, false)
  for done, rule in @rules {
    invariant every person, flag in is_away {
      flag == @rules[..done].any(earlier => earlier.excuses(person))
    }

    if rule is :away(people) { mark(edit is_away, people) }
  }

  numbers_where(@size, person => not is_away[person])
}

// Returns the allowed pairs, with both people and tasks numbered by their place in `participants`.
pub fn Exchange.choices(self) -> Choices {
  claim result.tasks_of.size == @participants().size and result.task_count == result.tasks_of.size
  claim every listed in result.tasks_of { ways.has_no_repeats(listed) }
  claim every row, person in @participants() {
    every column, other in @participants() {
      result.tasks_of[row].has(column) == @allows(person, other)
    }
  }

  // Whatever else the rules say, nobody draws themselves or anyone whom they're kept apart from.
  claim every row, listed in result.tasks_of { not listed.has(row) }
  claim every rule in @rules {
    every row, person in @participants() {
      every column, other in @participants() {
        if rule is :apart(people) and people.has(person) and people.has(other) {
          not result.tasks_of[row].has(column)
        }
      }
    }
  }

  participants = @participants()
  tasks_of = participants.map(person => {
    is_open = @open_to(person)
    numbers_where(participants.size, column => is_open[participants[column]])
  })

  Choices { task_count: participants.size, tasks_of }
}

// Returns whether the person could draw each of the people, if nobody were away.
fn Exchange.open_to(self, person: Size) -> List<Bool> {
  claim result.size == @size
  claim every other in 0..@size {
    if @takes_part(person) and @takes_part(other) { result[other] == @allows(person, other) }
  }

  var is_barred = List.filled(@size, false), is_offered = List.filled(@size, false)
  var is_limited = false
  for done, rule in @rules {
    invariant is_limited == @rules[..done].any(earlier => earlier.limits(person))
    invariant every other, flag in is_barred {
      flag == @rules[..done].any(earlier => earlier.bars(person, other))
    }

    invariant every other, flag in is_offered {
      flag == @rules[..done].any(earlier => earlier.offers(person, other))
    }

    match rule {
      :apart(people) => if people.has(person) { mark(edit is_barred, people) }
      :never_draws(who, others) => if who == person { mark(edit is_barred, others) }
      :only_draws(who, others) => if who == person {
        is_limited = true
        mark(edit is_offered, others)
      }
      :away(_) => {}
    }
  }

  List.filled_by(@size, other => {
    other != person and not is_barred[other] and (is_offered[other] or not is_limited)
  })
}

fn mark(edit flags: [Bool], people: [Size]) {
  claim every person, flag in flags { flag == ((old flags)[person] or people.has(person)) }

  for person in people { flags[person] = true }
}

fn numbers_where(count: Size, is_wanted: fn(Size) -> Bool) -> List<Size> {
  List.filled_by(count, number => Size(number)).filter(number => is_wanted(number))
}
