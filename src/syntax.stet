// The syntax of a line, which is the same in a plain list and an exchange.
import unicode
import ./names { is_blank, key_of }

pub table LineProblem | message: Str {
  not_utf8            | "this isn't UTF-8 text"
  stray_control       | "this has a control character, or a line break other than LF or CR LF"
  no_colon            | "expected a person, a colon and their choices, as in `Ann: Bob, Cy`"
  unknown_form        | "expected `people:`, `household:`, `apart:`, `away:`, `NAME never:` or `NAME only:`"
  needs_exchange      | "this line belongs in an exchange, which begins with the word `exchange` alone on a line"
  many_colons         | "a line may have only one colon"
  many_people         | "a line may have only one person before its colon"
  blank_name          | "a name is missing"
  late_comment        | "a comment needs its own line, and a word in a name can begin with `#` only if a digit follows"
  wrong_separator     | "separate names with `,`, and not with a semicolon, a tab or another kind of comma"
}

// Returns what a line says, or none for a blank line or a comment.
pub fn line_text(bytes: [u8]) -> Str? {
  text = unicode.trim(bytes.utf8() else fail LineProblem.not_utf8)
  (_, line) = unicode.split_prefix_where(text, char => is_blank(char))
  if line.chars.any(char => is_stray_control(char)) { fail LineProblem.stray_control }
  if line.is_empty() or is_comment_line(line) { return none }
  line
}

// An editor may show one of these as the end of a line, or not at all, so there's no telling what
// was meant. Even a comment could hide someone's choices behind one.
fn is_stray_control(char: Char) -> Bool {
  char != '\t' and char is '\0'..='\u{1f}' | '\u{7f}'..='\u{9f}' | '\u{2028}' | '\u{2029}'
}

// Returns the text before the colon and the names after it, or none if there's no colon.
pub fn split_at_colon(line: Str) -> (Str, List<Str>)? {
  (heading, some(names)) = line.cut(':') else return none
  if names.has(':') { fail LineProblem.many_colons }
  if heading.has(',') { fail LineProblem.many_people }

  if names.chars.all(char => is_blank(char)) { return (heading, []) }
  (heading, names.split(',').map(name => parse_name(name)))
}

pub fn parse_name(text: Str) -> Str {
  // The checks look past invisible characters at the ends. Otherwise one could stand for a missing
  // name, or make a tab beside the name seem to be between its words.
  words = unicode.trim_where(text, char => is_blank(char))
  if words.is_empty() { fail LineProblem.blank_name }
  if has_late_comment(words) { fail LineProblem.late_comment }
  if words.chars.any(char => is_wrong_separator(char)) { fail LineProblem.wrong_separator }

  // The spelling keeps them, since one may change how the name looks, as U+FE0F does after a heart.
  unicode.trim(text)
}

// A spreadsheet's tab, the semicolons, and the commas of Chinese, Japanese and Arabic keyboards.
fn is_wrong_separator(char: Char) -> Bool {
  char is '\t' | ';' | '\u{ff1b}' | '\u{ff0c}' | '\u{3001}' | '\u{60c}'
}

// A line that begins with `#` is ignored, even if a digit follows.
fn is_comment_line(line: Str) -> Bool { line.starts_with("#") }

// A line such as `#3 never: Ann` would silently bar nothing, so an exchange can't introduce `#3`.
pub fn would_comment_out_its_line(name: Str) -> Bool { is_comment_line(key_of(name)) }

// Whether a comment has been put after a name, and not on its own line. This reads the key, so that
// no invisible character can hide one.
fn has_late_comment(name: Str) -> Bool {
  name.has('#') and key_of(name).split(' ').any(word => starts_late_comment(word))
}

// A digit makes it a number, as in `Flat #2`.
fn starts_late_comment(word: Str) -> Bool {
  word.starts_with("#") and word.get(1) is not some('0'..='9')
}
