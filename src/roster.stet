// Reads the organizer's list, which is either a plain list or an exchange.
part roster_exchange, roster_plain

import unicode
import ./exchange { Exchange, Rule }
import ./groups { Choices }
import ./names { Names, is_blank, key_of, spelling_of }
import ./ways

// In a gift exchange, a name is both a person and a task, and has a number as each.
pub data Roster { people: Names, tasks: Names, choices: Choices, form: Form }

pub type Form = plain | exchange(introduced: Names)

pub fn Roster.is_away(self, name: Str) -> Bool {
  @form is :exchange(introduced)
    and introduced.find(name) is not none
    and @people.find(name) is none
}

pub table LineProblem | message: Str {
  not_utf8            | "this isn't UTF-8 text"
  stray_control       | "this has a control character, or a line break other than LF or CR LF"
  no_colon            | "expected a person, a colon and their choices, as in `Ann: Bob, Cy`"
  unknown_form        | "expected `people:`, `household:`, `apart:`, `away:`, `NAME never:` or `NAME only:`"
  needs_exchange      | "this line belongs in an exchange, which begins with the word `exchange` alone on a line"
  many_colons         | "a line may have only one colon"
  many_people         | "a line may have only one person before its colon"
  blank_name          | "a name is missing"
  late_comment        | "a comment needs its own line, and a word in a name can begin with `#` only if a digit follows"
  wrong_separator     | "separate names with `,`, and not with a semicolon, a tab or another kind of comma"
}

pub type ListError =
  | bad_line(number: Int, problem: LineProblem)
  | nobody
  | spare_tasks(people: Names, tasks: Names)
  | introduced_twice(number: Int, name: Text)
  | name_like_comment(number: Int, name: Text)
  | not_introduced(number: Int, name: Text)
  | too_many_people(count: Size)
  | nobody_takes_part

pub fn parse(input: [u8]) -> Roster {
  // A pair that's listed twice is still printed once, so it can't be added up twice.
  claim if succeeds {
    every listed in result.choices.tasks_of { ways.has_no_repeats(listed) }
  }

  lines = input.split('\n').list()
  index = find_exchange_line(lines) else return parse_plain(lines)
  roster_of_exchange(parse_exchange_lines(lines, index + 1))
}

// Returns what a line says, or none for a blank line or a comment.
fn line_text(bytes: [u8]) -> Str? {
  text = unicode.trim(bytes.utf8() else fail LineProblem.not_utf8)
  (_, line) = unicode.split_prefix_where(text, char => is_blank(char))
  if line.chars.any(char => is_stray_control(char)) { fail LineProblem.stray_control }
  if line.is_empty() or line.starts_with("#") { return none }
  line
}

// Returns the text before the colon and the names after it, or none if there's no colon.
fn split_at_colon(line: Str) -> (Str, List<Str>)? {
  (heading, some(names)) = line.cut(':') else return none
  if names.has(':') { fail LineProblem.many_colons }
  if heading.has(',') { fail LineProblem.many_people }

  if names.chars.all(char => is_blank(char)) { return (heading, []) }
  (heading, names.split(',').map(name => parse_name(name)))
}

// An editor may show one of these as the end of a line, or not at all, so there's no telling what
// was meant. Even a comment could hide someone's choices behind one.
fn is_stray_control(char: Char) -> Bool {
  char != '\t' and char is '\0'..='\u{1f}' | '\u{7f}'..='\u{9f}' | '\u{2028}' | '\u{2029}'
}

fn parse_name(text: Str) -> Str {
  words = unicode.trim_where(text, char => is_blank(char))
  if words.is_empty() { fail LineProblem.blank_name }
  if holds_comment(words) { fail LineProblem.late_comment }
  if words.chars.any(char => is_wrong_separator(char)) { fail LineProblem.wrong_separator }
  unicode.trim(text)
}

// This reads the key, so that no invisible character can hide a comment.
fn holds_comment(name: Str) -> Bool {
  name.has('#') and key_of(name).split(' ').any(word => begins_comment(word))
}

// A digit makes it a number, as in `Flat #2`.
fn begins_comment(word: Str) -> Bool {
  word.starts_with("#") and word.get(1) is not some('0'..='9')
}

// A spreadsheet's tab, the semicolons, and the commas of Chinese, Japanese and Arabic keyboards.
fn is_wrong_separator(char: Char) -> Bool {
  char is '\t' | ';' | '\u{ff1b}' | '\u{ff0c}' | '\u{3001}' | '\u{60c}'
}
