// Reads the organizer's list, which has a line such as `Ann: Bob, Cy` for each person.
import unicode
import ./groups { Choices }
import ./ways

// Names, numbered in the order that they first appear, and spelled as they were then.
pub type Names { pub readonly spellings: List<Text> = [], numbers: Map<Text, Size> = Map() }

pub fn Names.find(self, name: Str) -> Size? { @numbers.get(unicode.name_key(name)) }

fn Names.find_or_add(edit self, name: Str) -> Size {
  number = @numbers.get_or_insert(unicode.name_key(name), @spellings.size)
  if number == @spellings.size { @spellings.push(name) }
  number
}

// In a gift exchange, a name is both a person and a task, and has a number as each.
pub data Roster { people: Names, tasks: Names, choices: Choices }

pub table LineProblem | message: Str {
  not_utf8            | "this isn't UTF-8 text"
  stray_control       | "this has a control character, or a line break other than LF or CR LF"
  no_colon            | "expected a person, a colon and their choices, as in `Ann: Bob, Cy`"
  many_colons         | "a line may have only one colon"
  many_people         | "a line may have only one person before its colon"
  blank_name          | "a name is missing"
}

pub type ListError =
  | bad_line(number: Int, problem: LineProblem)
  | nobody
  | spare_tasks(people: Names, tasks: Names)

const byte_order_mark = "\u{feff}"

pub fn parse(input: [u8]) -> Roster {
  // A pair that's listed twice is still printed once, so it can't be added up twice.
  claim if succeeds {
    every listed in result.choices.tasks_of { ways.has_no_repeats(listed) }
  }

  var people = Names {}, tasks = Names {}, allowed = List<Set<Size>>()
  for index, line in (input.strip_prefix(byte_order_mark) else input).split('\n').list() {
    entry = parse_line(line) catch problem { fail ListError.bad_line(index + 1, problem) }
    (name, choices) = entry else continue
    person = people.find_or_add(name)
    allowed.grow_to(people.spellings.size, Set())
    for choice in choices { allowed[person].add(tasks.find_or_add(choice)) }
  }

  task_count = tasks.spellings.size
  if allowed.is_empty() { fail ListError.nobody }
  if task_count > allowed.size { fail ListError.spare_tasks(people, tasks) }

  Roster {
    people,
    tasks,
    // allow(slow-guard): it is one more pass over the pairs that were just read.
    choices: Choices { task_count, tasks_of: allowed.map(set => set.keys()) },
  }
}

// Returns a person and their choices, or none for a blank line or a comment.
fn parse_line(bytes: [u8]) -> (Str, List<Str>)? {
  line = unicode.trim(bytes.utf8() else fail LineProblem.not_utf8)
  if line.chars.any(char => is_stray_control(char)) { fail LineProblem.stray_control }
  if line.is_empty() or line.starts_with("#") { return none }

  (person, some(choices)) = line.cut(':') else fail LineProblem.no_colon
  if choices.has(':') { fail LineProblem.many_colons }
  if person.has(',') { fail LineProblem.many_people }

  if choices.is_empty() { return (parse_name(person), []) }
  (parse_name(person), choices.split(',').map(choice => parse_name(choice)))
}

// An editor may show one of these as the end of a line, or not at all, so there's no telling what
// was meant. Even a comment could hide someone's choices behind one.
fn is_stray_control(char: Char) -> Bool {
  char != '\t' and char is '\0'..='\u{1f}' | '\u{7f}'..='\u{9f}' | '\u{2028}' | '\u{2029}'
}

fn parse_name(text: Str) -> Str {
  name = unicode.trim(text)
  if name.is_empty() { fail LineProblem.blank_name }
  name
}
