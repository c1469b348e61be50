import ./plain { Sample }

test "names are numbered as they appear" {
  roster = parse("# The office\nAnn Lee: Bob, Cy\n\nBob: Cy, Ann Lee\nCy:\n")
  expect roster.people.spellings == ["Ann Lee", "Bob", "Cy"]
  expect roster.tasks.spellings == ["Bob", "Cy", "Ann Lee"]
  expect roster.choices == Choices { task_count: 3, tasks_of: [[0, 1], [1, 2], []] }
}

test "a person's lines add up, and a repeated pair counts once" {
  expect parse("A: x\nB: y\nA: y, x, y").choices.tasks_of == [[0, 1], [1]]
}

test "case, spaces and the way that an accent was typed don't make a new name" {
  roster = parse("\u{feff}Zo\u{eb} : x\r\n  ZOE\u{308}:\tY\u{a0}\r\nZoe: y , X\r\n")
  expect roster.people.spellings == ["Zo\u{eb}", "Zoe"] and roster.tasks.spellings == ["x", "Y"]
  expect roster.choices.tasks_of == [[0, 1], [1, 0]]
}

test "a line that can't be understood is refused, with its number" {
  expect parse("A: x\n\nB x") fails :bad_line(3, :no_colon)
  expect parse("A: x B: y") fails :bad_line(1, :many_colons)
  expect parse("A, B: x, y") fails :bad_line(1, :many_people)
  expect parse(each(": x", "A: x,", "A: x, , y", "\u{200f}: x")) fails :bad_line(1, :blank_name)
  expect parse("\u{1b}[1m\r!: x") fails :bad_line(1, :stray_control)
  expect parse(['A', ':', 0xff]) fails :bad_line(1, :not_utf8)
}

test "a list needs a person, and no more tasks than people" {
  expect parse(each("", "# nobody yet\n")) fails :nobody
  expect parse("Ann: Bob\nBob: Ann, Anne") fails :spare_tasks(_, _)
}

test "a list reads back as the pairs that were written" (sample: Sample) {
  if sample.size == 0 { return }

  written = plain.allowed_tasks(sample.rows()).map(tasks => tasks.map(task => "t{task}"))
  var text = ""
  for person, tasks in written { text.add("p{person}: {tasks.join(", ")}\n") }

  roster = parse(text)
  expect roster.choices.tasks_of.map(tasks => tasks.map(task => roster.tasks.spellings[task]))
    == written
}

const neighbors = """
  # Our street
  Ann Lee: Bob, Zo\u{eb}

  # New this year
  Bob: Ann Lee
  Zoe\u{308}: Bob, Ann Lee
  Di:
  # Also: Bob
  Bob: Zo\u{eb}
  """

const neighbors_exchange = """
  # Our street
  exchange
  household: Ann Lee, Bob
  # New this year
  people: Zo\u{eb}, Di, Ed
  apart: Bob, Di
  Ann Lee never: Zoe\u{308}
  Di only: Ann Lee
  away: Ed
  """

fn chars_where(is_wanted: fn(Char) -> Bool) -> List<Char> {
  var found = List<Char>()
  for code in 0..=u32(0x10_ffff) {
    if Char.of(code) is some(char) and is_wanted(char) { found.push(char) }
  }

  found
}

// Each way to put the character into the text, or in place of one `replaced`.
fn placings(text: Str, added: Char, replaced: Char? = none) -> List<Text> {
  var found: List<Text> = ["{text}{added}"], at = 0
  for char in text.chars {
    found.push("{text[..at]}{added}{text[at..]}")
    if char == replaced {
      found.push("{text[..at]}{added}{text[at + char.utf8_size()..]}")
    }

    at += char.utf8_size()
  }

  found
}

test "with any stray line break or control character, a list reads the same or is refused" {
  list = each(neighbors, neighbors_exchange)
  meant = parse(list).choices
  strays = chars_where(char => ["Cc", "Zl", "Zp"].has(unicode.category(char).label))
  expect strays.size == 67

  for stray in strays.filter(char => char is not '\t' | '\n') {
    for text in placings(list, stray, replaced: '\n') {
      found = parse(text) catch :bad_line(_, _) { continue }
      expect found.choices == meant
    }
  }
}

fn expect_same_list(text: Str, meant: Roster) {
  found = parse(text)
  expect found.choices == meant.choices

  // A request may be spelled either way too.
  for (names, others) in [(found.people, meant.people), (found.tasks, meant.tasks)] {
    for number, spelling in names.spellings {
      expect others.find(spelling) == number and names.find(others.spellings[number]) == number
    }
  }
}

test "a list reads the same with any invisible character, wherever it is" {
  list = each(neighbors, neighbors_exchange)
  meant = parse(list)
  invisibles = chars_where(char => {
    unicode.is_default_ignorable(char) and unicode.category(char).label != "Cn"
  })

  expect invisibles.has('\u{feff}')

  // Tags can be seen, as part of a flag.
  for invisible in invisibles.filter(char => char is not '\u{e0020}'..='\u{e007f}') {
    for text in placings(list, invisible) { expect_same_list(text, meant) }
  }
}

test "a list reads the same with any kind and number of spaces, but for a tab inside a name" {
  list = each(neighbors, neighbors_exchange)
  meant = parse(list)
  for space in chars_where(char => char == '\t' or unicode.category(char).label == "Zs") {
    for gap in ["{space}", "{space} ", " \u{200b}{space}"] {
      var typed = list.replace(" ", gap)
      if space == '\t' {
        expect parse(typed) fails :bad_line(_, :wrong_separator)
        typed = typed.replace("Ann{gap}Lee", "Ann Lee")
      }

      expect_same_list(typed, meant)
    }
  }
}

test "names that look different stay apart" {
  england = "\u{1f3f4}\u{e0067}\u{e0062}\u{e0065}\u{e006e}\u{e0067}\u{e007f}"
  wales = "\u{1f3f4}\u{e0067}\u{e0062}\u{e0077}\u{e006c}\u{e0073}\u{e007f}"
  names: List<Text> = ["Jo Ann", "Joann", "Jo-Ann", "\u{2764}\u{fe0f}", england, wales]
  expect parse(names.map(name => "{name}:").join("\n")).people.spellings == names
}

test "a list is an exchange just if its first line that counts says so" {
  expect parse("# Ours\n\n EXCHANGE \r\npeople: A, B").choices.tasks_of == [[1], [0]]
  expect parse("exchange:\npeople: A, B") fails :bad_line(1, :needs_exchange)
  expect parse("people: A\nexchange") fails :bad_line(1, :needs_exchange)
  expect parse("Ann: A\nexchange") fails :bad_line(2, :no_colon)
  expect parse("gift exchange\npeople: A") fails :bad_line(1, :no_colon)
}

test "case follows Unicode's default rules, as README.md warns" {
  expect parse("Weiß:\nWeiss:\nIşık:\nIŞIK:").people.spellings == ["Weiß", "Işık", "IŞIK"]
}
