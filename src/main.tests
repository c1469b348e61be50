// These tests run the real main on a simulated machine.
import random
import unicode
import server/scenarios { CommandResult, run_command, start_command }
import ./helpers { office, office_exchange, outcome, refused, retyped }
import ./plain_exchange { ExchangeSample }

// The machine has one file, `office`.
pub fn with_tool(scene: fn()) {
  scenarios.run(main, autostart: false, files: [("office", office)], scene)
}

test "a mistake in the list is refused" with scenarios {
  with_tool(() => {
    expect run_command("-", input: "A: x\nB: y,") == refused("line 2: a name is missing")
    expect run_command("-", input: "") == refused("the list has nobody in it")

    spare = "there are 3 tasks for 2 people, but a draw has to give out every task"
    expect run_command("-", input: "A: x, y\nB: z") == refused(spare)
    expect run_command("-", input: "Ann: Bob\nBob: Ann, Anne")
      == refused("{spare}. These have no line of their own: Anne")
  })
}

test "a stray line break or control character is refused" with scenarios {
  stray = "this has a control character, or a line break other than LF or CR LF"
  with_tool(() => {
    expect run_command("-", input: "A: x\nB: y\n# Added later\rA: y\rB: x\r")
      == refused("line 3: {stray}")

    // This is UTF-16 with no byte order mark.
    expect run_command("-", input: "\0A\0:\0x\0\n\0B\0:\0x") == refused("line 1: {stray}")
  })
}

test "a wrong command line or a missing file ends with 2" with scenarios {
  with_tool(() => {
    expect run_command("x")
      == CommandResult { exit_code: 2, stderr: "draws: \"x\": no such file or folder\n" }
    expect run_command("").exit_code == 2
    expect run_command("office --all Ann").exit_code == 2
    expect run_command("--help").stdout.contains("usage")
    for word in ["`exchange`", "people:", "household:", "apart:", "never:", "only:", "away:"] {
      expect run_command("--help").stdout.contains(word)
    }
  })
}

test "a reader that goes away ends the tool with 141" with scenarios {
  with_tool(() => {
    process = start_command("office")
    process.close_output()
    expect process.wait_for_exit(1m) == 141
  })
}

test "--grid with --all or a pair is a wrong command line" with scenarios {
  with_tool(() => {
    for options in ["--grid Ann:Bob", "Ann --grid", "--grid --all", "-a --grid"] {
      found = run_command("- {options}", input: "exchange\npeople: Ann, Bob, Cy\n")
      expect found.exit_code == 2 and found.stdout == ""
      expect found.stderr.contains("give --grid without --all or any pairs")
    }

    expect run_command("--help").stdout.contains("--grid")
  })
}

const needs_exchange =
  "this line belongs in an exchange, which begins with the word `exchange` alone on a line"

test "an exchange whose first line is mistyped or missing is refused" with scenarios {
  (comment, some(rules)) = office_exchange.cut_text("exchange\n") else panic("it's an exchange")
  with_tool(() => {
    expect run_command("-", input: "{comment}exchange:\n{rules}")
      == refused("line 2: {needs_exchange}")
    expect run_command("-", input: rules) == refused("line 1: {needs_exchange}")
    expect run_command("-", input: "{office}away: Cy") == refused("line 8: {needs_exchange}")
  })
}

test "any line of an exchange is refused anywhere in a plain list" (sample: ExchangeSample) {
  (described, listed) = (sample.as_exchange(), sample.as_plain_list())
  var rng = random.new(sample.seed)
  expect outcome(described[1..]) == "line 1: {needs_exchange}"

  for stray in ["exchange:"] + described[1..] {
    for at in 0..=listed.size {
      var lines = copy listed
      lines.insert(at, retyped(stray, edit rng))
      expect outcome(lines) == "line {at + 1}: {needs_exchange}"
    }
  }
}

const one_draw = "1 person, 1 task\nValid draws: 1\n"

test "a plain list's person may have any name that doesn't read as an exchange's line" {
  words: List<Text> = ["exchange", "people", "household", "apart", "away", "never", "only", "Al"]
  first = each(words)
  last = each(words)
  for (name, is_refused) in [
    ("{last}", words[..5].has(last)),
    ("{first} {last}", last is "never" | "only"),
    ("{first} B {last}", last is "never" | "only"),
    ("{first}{last}", false),
  ] {
    expect outcome(["{name}: x"], :pairs([]))
      == if is_refused { "line 1: {needs_exchange}" } else { one_draw }
    expect outcome(["Bo: {name}"], :pairs([])) == one_draw
  }
}

const late_comment =
  "a comment needs its own line, and a word in a name can begin with `#` only if a digit follows"

test "a comment at the end of a line is refused" with scenarios {
  with_tool(() => {
    expect run_command("-", input: "exchange\npeople: Ann, Bob, Cy # new, maybe\n")
      == refused("line 2: {late_comment}")
    expect run_command("-", input: "Ann: wash, dry\nBob: wash\nCy: wash # prefers mornings\n")
      == refused("line 3: {late_comment}")
  })
}

test "a comment is ignored on its own line, and refused on any other" (sample: ExchangeSample) {
  lines = each(sample.as_exchange(), sample.as_plain_list())
  meant = outcome(lines)
  remarks = ["", " new", "new, maybe", " p0, p1", "# 2", " 2 kids", " a; b\tc", "\u{ff12}"]
  var rng = random.new(sample.seed)
  for at, line in lines {
    comment = retyped("#{remarks[rng.below(remarks.size)]}", edit rng)
    var typed = copy lines
    typed.insert(at, comment)
    expect outcome(typed) == meant

    (heading, some(names)) = line.cut(':') else continue
    typed = copy lines
    typed[at] = "{heading}:{names}{comment}"
    expect outcome(typed) == "line {at + 1}: {late_comment}"
  }
}

// Every text of up to `most` of these characters.
fn texts_of(chars: Str, most: Size) -> List<Text> {
  if most == 0 { return [""] }

  rests = texts_of(chars, most - 1)
  var texts: List<Text> = [""]
  for char in chars.chars { texts.extend(rests.map(rest => "{char}{rest}")) }
  texts
}

// Tries the name in each place that one can go, which is the `_` on a list's second line.
fn expect_name_problem(name: Str, problem: Str?) {
  var lists: List<Text> = ["Al:\n_: x", "Al:\nBo:_", "Al:\nBo: x,_, x"]
  for line in ["people:_", "household: Al,_, Bo"] { lists.push("exchange\n{line}") }
  for line in ["_ never: Al", "_\tonly: Al", "Al never:_", "Al only:_", "apart: Al,_", "away:_"] {
    lists.push("exchange\n{line}\npeople: Al,_")
  }

  for list in lists {
    found = outcome([list.replace("_", name)], :pairs([]))
    if problem is some(message) {
      expect found == "line 2: {message}"
    } else {
      expect found.contains("\nValid draws: ")
    }
  }
}

test "a name is refused for a # just if that begins a word and no digit follows" {
  for rest in texts_of("#09x \u{200b}", 4) {
    seen = "C{rest} ".replace("\u{200b}", "")
    is_comment = [" ##", " #x", " # "].any(start => seen.contains(start))
    expect_name_problem("C{rest}", if is_comment { late_comment } else { none })
  }
}

test "names may look like comments and an exchange's words" with scenarios {
  input = "# Rooms; classes # and the rest\nNever: C#, away\nAnn Away:\tFlat #2,\tC#\nBob: away, Flat #2, C#\n"
  expected = """
    3 people, 3 tasks
    Valid draws: 3

    Person    Task     Draws  Odds  Chance
    Never     C#           1   1/3  33.33%
    Never     away         2   2/3  66.67%
    Ann Away  Flat #2      2   2/3  66.67%
    Ann Away  C#           1   1/3  33.33%
    Bob       away         1   1/3  33.33%
    Bob       Flat #2      1   1/3  33.33%
    Bob       C#           1   1/3  33.33%

    """
  with_tool(() => {
    expect run_command("- --all", input: input) == CommandResult { stdout: expected }
  })
}

const wrong_separator =
  "separate names with `,`, and not with a semicolon, a tab or another kind of comma"

test "names with another separator between them are refused" with scenarios {
  with_tool(() => {
    expect run_command(
      "-",
      input: "exchange\npeople: 小华\nhousehold: 小明，小红\nhousehold: 小刚，小丽\n",
    ) == refused("line 3: {wrong_separator}")
    expect run_command("-", input: "Ann: Bob, Cy\nBob: Ann\tCy\nCy: Bob\n")
      == refused("line 2: {wrong_separator}")
  })
}

const other_separators = "\u{ff0c}\u{3001}\u{60c};\u{ff1b}"

test "a list is refused if any of its commas is another separator" (sample: ExchangeSample) {
  lines = each(sample.as_exchange(), sample.as_plain_list())
  separators = "{other_separators}\t".char_list()
  var rng = random.new(sample.seed)
  for at, line in lines {
    for comma in 0..line.size {
      if line[comma] != ',' { continue }

      separator = retyped("{separators[rng.below(separators.size)]}", edit rng)
      var typed = copy lines
      typed[at] = "{line[..comma]}{separator}{line[comma + 1..]}"
      expect outcome(typed) == "line {at + 1}: {wrong_separator}"
    }
  }
}

test "a name may hold any punctuation but a separator" {
  for code in 0..=u32(0xffff) {
    char = Char.of(code) else continue
    if not unicode.category(char).label.starts_with("P") or char is ',' | ':' | '#' { continue }

    problem: Str? = if other_separators.chars.has(char) { wrong_separator } else { none }
    for name in ["{char}a", "a{char}b", "a{char}"] { expect_name_problem(name, problem) }
  }
}

test "a name is refused for a tab just if that's between its words" {
  for typed in texts_of("x\t\u{a0}\u{200b}", 5) {
    pieces = typed.split('\t').filter(piece => piece.has('x'))
    if pieces.is_empty() { continue }

    expect_name_problem(typed, if pieces.size > 1 { wrong_separator } else { none })
  }
}

test "the first line that can't be read is reported, before any other mistake" {
  slips = [("Cy # new", late_comment), ("Cy; Di", wrong_separator), ("Cy,", "a name is missing")]
  (first, message) = each(slips)
  (second, _) = each(slips)
  for (above, heading) in [
    ("exchange\npeople: Al, Al, #3\nZed never: Al", "people"),
    ("Al: t, u, v, w\n\n", "Bo"),
  ] {
    expect outcome(["{above}\n{heading}: {first}\n{heading}: {second}\naway: Al"])
      == "line 4: {message}"
  }
}
