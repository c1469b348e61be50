// When two names are the same, and how one is spelled. For what a name may hold, see syntax.tests.
import random
import unicode
import server/scenarios { CommandResult, run_command }
import ./answers { Question }
import ./helpers {
  chars_where, expect_grid, neighbors, neighbors_exchange, outcome, placings, refused, ring_of_33,
}
import ./main { with_tool }
import ./plain_exchange { ExchangeSample }
import ./roster { Roster, parse }

test "case, spaces and the way that an accent was typed don't make a new name" {
  roster = parse("\u{feff}Zo\u{eb} : x\r\n  ZOE\u{308}:\tY\u{a0}\r\nZoe: y , X\r\n")
  expect roster.people.spellings == ["Zo\u{eb}", "Zoe"] and roster.tasks.spellings == ["x", "Y"]
  expect roster.choices.tasks_of == [[0, 1], [1, 0]]
}

test "case follows Unicode's default rules, as README.md warns" {
  expect parse("Weiß:\nWeiss:\nIşık:\nIŞIK:").people.spellings == ["Weiß", "Işık", "IŞIK"]
}

test "a name is printed as it was first spelled" {
  input = "\u{feff}Weiß: wash  up\r\nIşık: Dry, WASH UP\r\n"
    + "# Added later\r\nIŞIK: dry, Cook\r\nWEISS: cook, wash up\r\n"
  expected = """
    3 people, 3 tasks
    Valid draws: 2

    Person  Task      Draws  Odds  Chance
    Weiß    wash  up      1   1/2  50.00%
    Weiß    Cook          1   1/2  50.00%
    Işık    Dry           1   1/2  50.00%
    Işık    wash  up      1   1/2  50.00%
    IŞIK    Dry           1   1/2  50.00%
    IŞIK    Cook          1   1/2  50.00%

    """
  expect outcome([input]) == expected
}

test "names that look different stay apart" {
  england = "\u{1f3f4}\u{e0067}\u{e0062}\u{e0065}\u{e006e}\u{e0067}\u{e007f}"
  wales = "\u{1f3f4}\u{e0067}\u{e0062}\u{e0077}\u{e006c}\u{e0073}\u{e007f}"
  names: List<Text> = ["Jo Ann", "Joann", "Jo-Ann", "\u{2764}\u{fe0f}", england, wales]
  expect parse(names.map(name => "{name}:").join("\n")).people.spellings == names
}

fn expect_same_list(text: Str, meant: Roster) {
  found = parse(text)
  expect found.choices == meant.choices

  // A request may be spelled either way too.
  for (names, others) in [(found.people, meant.people), (found.tasks, meant.tasks)] {
    for number, spelling in names.spellings {
      expect others.find(spelling) == number and names.find(others.spellings[number]) == number
    }
  }
}

test "a list reads the same with any kind and number of spaces, but for a tab inside a name" {
  list = each(neighbors, neighbors_exchange)
  meant = parse(list)
  for space in chars_where(char => char == '\t' or unicode.category(char).label == "Zs") {
    for gap in ["{space}", "{space} ", " \u{200b}{space}"] {
      var typed = list.replace(" ", gap)
      if space == '\t' {
        expect parse(typed) fails :bad_line(_, :wrong_separator)
        typed = typed.replace("Ann{gap}Lee", "Ann Lee")
      }

      expect_same_list(typed, meant)
    }
  }
}

test "a list reads the same with any invisible character, wherever it is" {
  list = each(neighbors, neighbors_exchange)
  meant = parse(list)
  invisibles = chars_where(char => {
    unicode.is_default_ignorable(char) and unicode.category(char).label != "Cn"
  })

  expect invisibles.has('\u{feff}')

  // Tags can be seen, as part of a flag.
  for invisible in invisibles.filter(char => char is not '\u{e0020}'..='\u{e007f}') {
    for text in placings(list, invisible) { expect_same_list(text, meant) }
  }
}

test "a character that can't be seen doesn't change the count" with scenarios {
  with_tool(() => {
    // Two files were joined, and each began with a byte order mark.
    expect run_command("-", input: "\u{feff}A: x\nB: y\n\u{feff}A: y\nB: x\n")
      == CommandResult { stdout: "2 people, 2 tasks\nValid draws: 2\n" }

    for pasted in ["wash up\u{200e}", "wash\u{a0}up"] {
      expect run_command("-", input: "A: wash up\nB: {pasted}")
        == CommandResult { stdout: "2 people, 1 task\nValid draws: 0\n" }
    }

    expect run_command("-", input: "A: x\nB: x,\u{200b}") == refused("line 2: a name is missing")
  })
}

test "a curly apostrophe doesn't make a second name" with scenarios {
  expected = """
    3 people, 2 tasks
    Valid draws: 0

    Person  Task    Draws  Odds      Chance
    Bob     O'Neil      0     -  impossible
    O'Neil  Ann         0     -  impossible

    """
  input = "Ann: O'Neil\nBob: O\u{2019}Neil\nO'Neil: Ann\n"
  with_tool(() => {
    expect run_command("- \"Bob:O'Neil\" O\u{2019}Neil", input: input)
      == CommandResult { stdout: expected }
  })
}

// Gives p3 the name `O'p3's`, and so on, drawing each apostrophe from `kinds`.
fn with_apostrophes(text: Str, kinds: Str, edit rng: random.Rng) -> Text {
  var renamed: Text = text, typed = ""
  for person in 0..=9 { renamed = renamed.replace("p{person}", "O'p{person}'s") }
  for char in renamed.chars {
    typed.push_char(
      if char == '\'' { kinds.char_list()[rng.below(kinds.char_count())] } else { char }
    )
  }

  typed
}

test "the kind of apostrophe changes nothing but how a name is spelled" (sample: ExchangeSample) {
  // The added lines name someone again, or a stranger.
  list = each(sample.as_exchange(), sample.as_plain_list()).join("\n")
    + each("", "\npeople: p0", "\np0: p0", "\naway: p9")
  asked = each(["p0", "p0:p1"], ["p0:p0", "p0"])

  var rng = random.new(sample.seed), outcomes = List<Text>()
  for kinds in ["'", "'\u{2018}\u{2019}"] {
    question = Question.pairs(asked.map(request => with_apostrophes(request, kinds, edit rng)))
    outcomes.push(outcome([with_apostrophes(list, kinds, edit rng)], question))
  }

  expect outcomes[1].replace("\u{2018}", "'").replace("\u{2019}", "'") == outcomes[0]
}

test "a name is printed with the apostrophe that it was first spelled with" {
  first = each("O'Neil", "O\u{2018}Neil", "O\u{2019}Neil")
  later = each("O'Neil", "O\u{2018}Neil", "O\u{2019}Neil")
  expect outcome(["{first}: {first}", "{later}: {later}"], :pairs(["{later}:{later}"]))
    .ends_with("\n{first}  {first}      1   1/1  forced\n")
}

test "a pasted name is printed without the direction controls around it" with scenarios {
  input = "exchange\npeople: \u{202a}Ann\u{202c}, \u{2068}Bob\u{2069}, Cy\nAnn never: Cy\n"
  expected = """
    3 people, 3 tasks, 3 independent groups
    Valid draws: 1

    Person   Ann   Bob    Cy
    Ann        -  100%     -
    Bob       0%     -  100%
    Cy      100%    0%     -

    """
  expect_grid(input, expected)
}

const direction_controls =
  "\u{202a}\u{202b}\u{202c}\u{202d}\u{202e}\u{2066}\u{2067}\u{2068}\u{2069}"

fn with_direction_controls(text: Str, edit rng: random.Rng) -> Text {
  controls = direction_controls.char_list()
  var typed = ""
  for char in text.chars {
    while rng.below(3) == 0 { typed.push_char(controls[rng.below(controls.size)]) }
    typed.push_char(char)
  }

  if rng.below(2) == 0 { typed.push_char(controls[rng.below(controls.size)]) }
  typed
}

test "all that's printed is as if no direction control had been typed" (sample: ExchangeSample) {
  // Between them, the added lines and the requests bring up each refusal that names someone.
  ring = ring_of_33("r", "r")
  lists = ["", "people:  p0 ", "people:  #3 ", " Zed  never: p0", "away: p0", "p0 only:  Zed "].map(
    added => sample.as_exchange() + ["{added}"]
  )
    + ["", " Al  B : p0 ", "p0: Zed , Yan", "{ring}"].map(
      added => sample.as_plain_list() + ["{added}"]
    )

  var rng = random.new(sample.seed)
  for lines in lists {
    pasted = lines.map(line => with_direction_controls(line, edit rng))
    for question in [Question.all_pairs, Question.grid] {
      expect outcome(pasted, question) == outcome(lines, question)
    }

    for request in ["p0", "p0:p0", " Zed ", "p0: Zed"] {
      expect outcome(pasted, :pairs([with_direction_controls(request, edit rng)]))
        == outcome(lines, :pairs([request]))
    }
  }
}
