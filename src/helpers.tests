// The lists and helpers that the tests of several subjects share.
import random
import unicode
import server/scenarios { CommandResult, run_command }
import ./answers { Question, answer }
import ./main { with_tool }

// The same six people, in each of the two forms.
pub const office: Str = embed "../examples/office.txt"
pub const office_exchange: Str = embed "../examples/exchange.txt"

// Lists with comments, accents and a name of two words, for tests to put odd characters in.
pub const neighbors = """
  # Our street
  Ann Lee: Bob, Zo\u{eb}

  # New this year
  Bob: Ann Lee
  Zoe\u{308}: Bob, Ann Lee
  Di:
  # Also: Bob
  Bob: Zo\u{eb}
  """

pub const neighbors_exchange = """
  # Our street
  exchange
  household: Ann Lee, Bob
  # New this year
  people: Zo\u{eb}, Di, Ed
  apart: Bob, Di
  Ann Lee never: Zoe\u{308}
  Di only: Ann Lee
  away: Ed
  """

// One group that's just too large. Its names are these prefixes and a number from 1.
pub fn ring_of_33(person: Str, task: Str) -> Text {
  List.filled_by(33, k => "{person}{k + 1}: {task}{k + 1}, {task}{(k + 1) % 33 + 1}").join("\n")
}

// A list with 2^(others - 1) + 1 draws. Ann takes t0 in just one of them, where p0 takes x and
// leaves each of the rest one choice.
pub fn list_with_remote_pair(others: Size) -> Text {
  var input = "Ann: x, t0\np0: x\n"
  for person in 0..others {
    choices = List.filled_by(if person == 0 { others } else { person + 1 }, task => "t{task}")
    input.add("p{person}: {choices.join(", ")}\n")
  }

  input
}

// The answer or the refusal.
pub fn outcome(lines: [Text], question: Question = :all_pairs) -> Text {
  outcome_of_bytes(lines.join("\n"), question)
}

pub fn outcome_of_bytes(input: [u8], question: Question) -> Text {
  answer(input, question) catch refusal { refusal.message }
}

pub fn refused(message: Str) -> CommandResult {
  CommandResult { exit_code: 1, stderr: "draws: {message}\n" }
}

pub fn expect_grid(input: [u8], expected: Str) {
  with_tool(() => {
    expect run_command("- --grid", input: input) == CommandResult { stdout: expected }
  })
}

// The same words, with other capitals, spaces and invisible characters.
pub fn retyped(text: Str, edit rng: random.Rng) -> Text {
  var typed = ""
  for char in " {text} ".chars {
    if char == ' ' {
      typed.add([" ", "  ", "\u{a0}", "\u{3000}"][rng.below(4)])
    } else {
      typed.push_char(if rng.below(2) == 0 { char } else { unicode.upper_char(char) })
    }

    if rng.below(4) == 0 {
      typed.add(["\u{200b}", "\u{feff}", "\u{202c}"][rng.below(3)])
    }
  }

  typed
}

pub fn chars_where(is_wanted: fn(Char) -> Bool) -> List<Char> {
  var found = List<Char>()
  for code in 0..=u32(0x10_ffff) {
    if Char.of(code) is some(char) and is_wanted(char) { found.push(char) }
  }

  found
}

// Each way to put the character into the text, or in place of one `replaced`.
pub fn placings(text: Str, added: Char, replaced: Char? = none) -> List<Text> {
  var found: List<Text> = ["{text}{added}"], at = 0
  for char in text.chars {
    found.push("{text[..at]}{added}{text[at..]}")
    if char == replaced {
      found.push("{text[..at]}{added}{text[at + char.utf8_size()..]}")
    }

    at += char.utf8_size()
  }

  found
}
