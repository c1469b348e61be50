// Reads an exchange, which has lines such as `household: Ann, Bob` and `Ann never: Cy`.
part of roster

// Those who are away count too.
pub const max_introduced = 1_000

const opening_word = "exchange"

// What comes before a line's colon.
type Heading = people | household | apart | away | never_draws(Str) | only_draws(Str)

type ExchangeLine { number: Int, heading: Heading, names: List<Str> }

spec fn ExchangeLine.introduces(self, key: Str) -> Bool {
  @heading is :people | :household and @names.any(name => key_of(name) == key)
}

spec fn is_introduced(lines: [ExchangeLine], name: Str) -> Bool {
  lines.any(line => line.introduces(key_of(name)))
}

// Returns the index of the line that says `exchange`, or none if the list isn't one.
fn find_exchange_line(lines: [[u8]]) -> Size? {
  for index, line in lines {
    text = line_text(line) catch problem { fail ListError.bad_line(index + 1, problem) }
    if text is some(first) {
      return if key_of(first) == opening_word { index } else { none }
    }
  }

  none
}

fn parse_exchange_lines(lines: [[u8]], first: Size) -> List<ExchangeLine> {
  var parsed = List<ExchangeLine>()
  for index in first..lines.size {
    number = index + 1
    entry = parse_exchange_line(lines[index]) catch problem {
      fail ListError.bad_line(number, problem)
    }

    if entry is some((heading, names)) { parsed.push(ExchangeLine { number, heading, names }) }
  }

  parsed
}

// Returns none for a blank line or a comment.
fn parse_exchange_line(bytes: [u8]) -> (Heading, List<Str>)? {
  (before, names) = split_at_colon(try line_text(bytes)) else fail LineProblem.unknown_form
  heading = parse_heading(before)
  if names.is_empty() { fail LineProblem.blank_name }
  (heading, names)
}

fn parse_heading(text: Str) -> Heading {
  (trimmed, _) = unicode.split_suffix_where(text, char => is_blank(char))
  (person, word) = unicode.split_suffix_where(trimmed, char => not char.is_space())
  match heading_for(person, key_of(word)) {
    some(:never_draws(name)) => :never_draws(parse_name(name))
    some(:only_draws(name)) => :only_draws(parse_name(name))
    some(heading) => heading
    none => fail LineProblem.unknown_form
  }
}

// Whether the text before a plain list's colon shows that an exchange was meant.
fn is_exchange_heading(text: Str) -> Bool {
  key = key_of(text)
  if key.cut_last(' ') is (person, some(word)) { return heading_for(person, word) is not none }

  match heading_for("", key) {
    some(:never_draws(_) | :only_draws(_)) => false  // Someone may be called just `Never`.
    some(_) => true
    none => key == opening_word
  }
}

// Only the last word says what kind of line it is, so a name may hold any of the six.
fn heading_for(person: Str, word_key: Str) -> Heading? {
  from person

  match word_key {
    "never" => :never_draws(person)
    "only" => :only_draws(person)
    "people" if person.is_empty() => :people
    "household" if person.is_empty() => :household
    "apart" if person.is_empty() => :apart
    "away" if person.is_empty() => :away
    else => none
  }
}

// Everyone is introduced before any rule is read, so that the lines may come in any order.
fn roster_of_exchange(lines: [ExchangeLine]) -> Roster {
  // A name that's introduced nowhere is refused, wherever it is.
  claim if succeeds {
    every line in lines {
      (every name in line.names { is_introduced(lines, name) })
        and if line.heading is :never_draws(name) | :only_draws(name) { is_introduced(lines, name) }
    }
  }

  introduced = introduce(lines)
  size = introduced.spellings.size
  if size > max_introduced { fail ListError.too_many_people(size) }

  described = Exchange { size, rules: rules_of(lines, introduced) }
  participants = described.participants()
  if participants.is_empty() { fail ListError.nobody_takes_part }

  var people = Names()
  for person in participants { _ = people.find_or_add(introduced.spellings[person]) }
  Roster { people, tasks: people, choices: described.choices(), form: :exchange(introduced) }
}

fn introduce(lines: [ExchangeLine]) -> Names {
  claim if succeeds {
    every key: Text {
      result.numbers.has(key) == lines.any(line => line.introduces(key))
    }
  }

  var introduced = Names()
  for line in lines {
    if line.heading is not :people | :household { continue }

    spec before = introduced.numbers
    for at, name in line.names {
      invariant every key: Text {
        introduced.numbers.has(key)
          == (before.has(key) or line.names[..at].any(earlier => key_of(earlier) == key))
      }

      if syntax.would_comment_out_its_line(name) {
        fail ListError.name_like_comment(line.number, spelling_of(name))
      }

      if introduced.find(name) is not none {
        fail ListError.introduced_twice(line.number, spelling_of(name))
      }

      _ = introduced.find_or_add(name)
    }
  }

  introduced
}

fn rules_of(lines: [ExchangeLine], introduced: Names) -> List<Rule> {
  claim succeeds == every line in lines {
    (every name in line.names { introduced.find(name) is not none })
      and if line.heading is :never_draws(name) | :only_draws(name) {
        introduced.find(name) is not none
      }
  }

  var rules = List<Rule>()
  for line in lines {
    named = line.names.map(name => line.find(name, introduced))
    match line.heading {
      :people => {}
      :household | :apart => rules.push(:apart(named))
      :away => rules.push(:away(named))
      :never_draws(name) => rules.push(:never_draws(line.find(name, introduced), named))
      :only_draws(name) => rules.push(:only_draws(line.find(name, introduced), named))
    }
  }

  rules
}

fn ExchangeLine.find(self, name: Str, introduced: Names) -> Size {
  introduced.find(name) else fail ListError.not_introduced(@number, spelling_of(name))
}
