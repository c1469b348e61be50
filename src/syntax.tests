// The lines that neither kind of list may have, such as those with a late comment or a semicolon.
import random
import unicode
import server/scenarios { CommandResult, run_command }
import ./helpers { chars_where, neighbors, neighbors_exchange, outcome, placings, refused, retyped }
import ./main { with_tool }
import ./plain_exchange { ExchangeSample }
import ./roster { parse }

const late_comment =
  "a comment needs its own line, and a word in a name can begin with `#` only if a digit follows"

const wrong_separator =
  "separate names with `,`, and not with a semicolon, a tab or another kind of comma"

const other_separators = "\u{ff0c}\u{3001}\u{60c};\u{ff1b}"

// Every text of up to `most` of these characters.
fn texts_of(chars: Str, most: Size) -> List<Text> {
  if most == 0 { return [""] }

  rests = texts_of(chars, most - 1)
  var texts: List<Text> = [""]
  for char in chars.chars { texts.extend(rests.map(rest => "{char}{rest}")) }
  texts
}

// Tries the name in each place that one can go, which is the `_` on a list's second line.
fn expect_name_problem(name: Str, problem: Str?) {
  var lists: List<Text> = ["Al:\n_: x", "Al:\nBo:_", "Al:\nBo: x,_, x"]
  for line in ["people:_", "household: Al,_, Bo"] { lists.push("exchange\n{line}") }
  for line in ["_ never: Al", "_\tonly: Al", "Al never:_", "Al only:_", "apart: Al,_", "away:_"] {
    lists.push("exchange\n{line}\npeople: Al,_")
  }

  for list in lists {
    found = outcome([list.replace("_", name)], :pairs([]))
    if problem is some(message) {
      expect found == "line 2: {message}"
    } else {
      expect found.contains("\nValid draws: ")
    }
  }
}

test "a line that can't be understood is refused, with its number" {
  expect parse("A: x\n\nB x") fails :bad_line(3, :no_colon)
  expect parse("A: x B: y") fails :bad_line(1, :many_colons)
  expect parse("A, B: x, y") fails :bad_line(1, :many_people)
  expect parse(each(": x", "A: x,", "A: x, , y", "\u{200f}: x")) fails :bad_line(1, :blank_name)
  expect parse("\u{1b}[1m\r!: x") fails :bad_line(1, :stray_control)
  expect parse(['A', ':', 0xff]) fails :bad_line(1, :not_utf8)
}

test "the first line that can't be read is reported, before any other mistake" {
  slips = [("Cy # new", late_comment), ("Cy; Di", wrong_separator), ("Cy,", "a name is missing")]
  (first, message) = each(slips)
  (second, _) = each(slips)
  for (above, heading) in [
    ("exchange\npeople: Al, Al, #3\nZed never: Al", "people"),
    ("Al: t, u, v, w\n\n", "Bo"),
  ] {
    expect outcome(["{above}\n{heading}: {first}\n{heading}: {second}\naway: Al"])
      == "line 4: {message}"
  }

  expect outcome(["exchange", "people: Ann, Bob, ann", "Zed never: Bob", "people: Cy; Di"])
    == "line 4: {wrong_separator}"
}

test "a stray line break or control character is refused" with scenarios {
  stray = "this has a control character, or a line break other than LF or CR LF"
  with_tool(() => {
    expect run_command("-", input: "A: x\nB: y\n# Added later\rA: y\rB: x\r")
      == refused("line 3: {stray}")

    // This is UTF-16 with no byte order mark.
    expect run_command("-", input: "\0A\0:\0x\0\n\0B\0:\0x") == refused("line 1: {stray}")
  })
}

test "with any stray line break or control character, a list reads the same or is refused" {
  list = each(neighbors, neighbors_exchange)
  meant = parse(list).choices
  strays = chars_where(char => ["Cc", "Zl", "Zp"].has(unicode.category(char).label))
  expect strays.size == 67

  for stray in strays.filter(char => char is not '\t' | '\n') {
    for text in placings(list, stray, replaced: '\n') {
      found = parse(text) catch :bad_line(_, _) { continue }
      expect found.choices == meant
    }
  }
}

test "a comment at the end of a line is refused" with scenarios {
  with_tool(() => {
    expect run_command("-", input: "exchange\npeople: Ann, Bob, Cy # new, maybe\n")
      == refused("line 2: {late_comment}")
    expect run_command("-", input: "Ann: wash, dry\nBob: wash\nCy: wash # prefers mornings\n")
      == refused("line 3: {late_comment}")
  })
}

test "a comment is ignored on its own line, and refused on any other" (sample: ExchangeSample) {
  lines = each(sample.as_exchange(), sample.as_plain_list())
  meant = outcome(lines)
  remarks = ["", " new", "new, maybe", " p0, p1", "# 2", " 2 kids", " a; b\tc", "\u{ff12}"]
  var rng = random.new(sample.seed)
  for at, line in lines {
    comment = retyped("#{remarks[rng.below(remarks.size)]}", edit rng)
    var typed = copy lines
    typed.insert(at, comment)
    expect outcome(typed) == meant

    (heading, some(names)) = line.cut(':') else continue
    typed = copy lines
    typed[at] = "{heading}:{names}{comment}"
    expect outcome(typed) == "line {at + 1}: {late_comment}"
  }
}

test "a name is refused for a # just if that begins a word and no digit follows" {
  for rest in texts_of("#09x \u{200b}", 4) {
    seen = "C{rest} ".replace("\u{200b}", "")
    is_comment = [" ##", " #x", " # "].any(start => seen.contains(start))
    expect_name_problem("C{rest}", if is_comment { late_comment } else { none })
  }
}

test "names may look like comments and an exchange's words" with scenarios {
  input = "# Rooms; classes # and the rest\nNever: C#, away\nAnn Away:\tFlat #2,\tC#\nBob: away, Flat #2, C#\n"
  expected = """
    3 people, 3 tasks
    Valid draws: 3

    Person    Task     Draws  Odds  Chance
    Never     C#           1   1/3  33.33%
    Never     away         2   2/3  66.67%
    Ann Away  Flat #2      2   2/3  66.67%
    Ann Away  C#           1   1/3  33.33%
    Bob       away         1   1/3  33.33%
    Bob       Flat #2      1   1/3  33.33%
    Bob       C#           1   1/3  33.33%

    """
  with_tool(() => {
    expect run_command("- --all", input: input) == CommandResult { stdout: expected }
  })
}

test "names with another separator between them are refused" with scenarios {
  with_tool(() => {
    expect run_command(
      "-",
      input: "exchange\npeople: 小华\nhousehold: 小明，小红\nhousehold: 小刚，小丽\n",
    ) == refused("line 3: {wrong_separator}")
    expect run_command("-", input: "Ann: Bob, Cy\nBob: Ann\tCy\nCy: Bob\n")
      == refused("line 2: {wrong_separator}")
  })
}

test "a list is refused if any of its commas is another separator" (sample: ExchangeSample) {
  lines = each(sample.as_exchange(), sample.as_plain_list())
  separators = "{other_separators}\t".char_list()
  var rng = random.new(sample.seed)
  for at, line in lines {
    for comma in 0..line.size {
      if line[comma] != ',' { continue }

      separator = retyped("{separators[rng.below(separators.size)]}", edit rng)
      var typed = copy lines
      typed[at] = "{line[..comma]}{separator}{line[comma + 1..]}"
      expect outcome(typed) == "line {at + 1}: {wrong_separator}"
    }
  }
}

test "a name may hold any punctuation but a separator" {
  for code in 0..=u32(0xffff) {
    char = Char.of(code) else continue
    if not unicode.category(char).label.starts_with("P") or char is ',' | ':' | '#' { continue }

    problem: Str? = if other_separators.chars.has(char) { wrong_separator } else { none }
    for name in ["{char}a", "a{char}b", "a{char}"] { expect_name_problem(name, problem) }
  }
}

test "a name is refused for a tab just if that's between its words" {
  for typed in texts_of("x\t\u{a0}\u{200b}", 5) {
    pieces = typed.split('\t').filter(piece => piece.has('x'))
    if pieces.is_empty() { continue }

    expect_name_problem(typed, if pieces.size > 1 { wrong_separator } else { none })
  }
}
