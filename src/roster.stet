// Reads the organizer's list, which is either a plain list or an exchange.
part roster_exchange, roster_plain

import unicode
import ./exchange { Exchange, Rule }
import ./groups { Choices }
import ./names { Names, is_blank, key_of, spelling_of }
import ./syntax { LineProblem, line_text, parse_name, split_at_colon }
import ./ways

// In a gift exchange, a name is both a person and a task, and has a number as each.
pub data Roster { people: Names, tasks: Names, choices: Choices, form: Form }

pub type Form = plain | exchange(introduced: Names)

pub fn Roster.is_away(self, name: Str) -> Bool {
  @form is :exchange(introduced)
    and introduced.find(name) is not none
    and @people.find(name) is none
}

pub type ListError =
  | bad_line(number: Int, problem: LineProblem)
  | nobody
  | spare_tasks(people: Names, tasks: Names)
  | introduced_twice(number: Int, name: Text)
  | name_like_comment(number: Int, name: Text)
  | not_introduced(number: Int, name: Text)
  | too_many_people(count: Size)
  | nobody_takes_part

pub fn parse(input: [u8]) -> Roster {
  // A pair that's listed twice is still printed once, so it can't be added up twice.
  claim if succeeds {
    every listed in result.choices.tasks_of { ways.has_no_repeats(listed) }
  }

  lines = input.split('\n').list()
  index = find_exchange_line(lines) else return parse_plain(lines)
  roster_of_exchange(parse_exchange_lines(lines, index + 1))
}
