// Reading an exchange, and the mistakes that only an exchange can have.
import server/scenarios { run_command }
import ./helpers { outcome, refused }
import ./main { with_tool }
import ./plain_exchange { ExchangeSample }

test "an exchange's people and tasks are those who take part, as they were introduced" {
  roster = parse("exchange\nCY only: bob, ann\naway: di\nhousehold: Ann, Di, Bob\npeople: Cy")
  expect roster.people.spellings == ["Ann", "Bob", "Cy"] and roster.tasks == roster.people
  expect roster.choices == Choices { task_count: 3, tasks_of: [[2], [2], [0, 1]] }
}

test "a person in an exchange may be named with any of its words" {
  word = each("exchange", "people", "household", "apart", "never", "only", "away")
  name = each("{word}", "Ann {word}", "{word} Ann")
  roster = parse("exchange\npeople: {name}, B, C, D\n{name} never: B\n{name} only: B, C")
  expect roster.choices.tasks_of == [[2], [0, 2, 3], [0, 1, 3], [0, 1, 2]]
}

fn with_third_line(line: Str) -> Roster { parse("exchange\npeople: Ann, Bob\n{line}\npeople: Cy") }

test "an exchange's line of any other form is refused, with its number" {
  for line in ["Ann: Bob", "exchange", "Ann never Bob", "Annnever: Bob", "Ann away: Bob", ": Bob"] {
    expect with_third_line(line) fails :bad_line(3, :unknown_form)
  }

  for heading in ["Ann\u{200b}never", "Ann ne ver", "the people", "Ann household", "Ann apart"] {
    expect with_third_line("{heading}: Bob") fails :bad_line(3, :unknown_form)
  }

  expect with_third_line("Ann, Bob never: Cy") fails :bad_line(3, :many_people)
  expect with_third_line("Ann never: Bob only: Cy") fails :bad_line(3, :many_colons)
  expect with_third_line("# Later\raway: Cy") fails :bad_line(3, :stray_control)
  expect parse(concat(["exchange\npeople: ", [0xff]])) fails :bad_line(2, :not_utf8)
}

test "an exchange's line with a name missing is refused" {
  heading = each("people", "household", "apart", "away", "Ann never", "Ann only")
  for line in ["{heading}:", "{heading}: \u{200b}", "{heading}: Di,", "never: Bob", " only: Bob"] {
    expect with_third_line(line) fails :bad_line(3, :blank_name)
  }
}

test "a person who's introduced twice is refused" {
  heading = each("people", "household")
  expect with_third_line("{heading}: Di, BOB") fails :introduced_twice(3, "BOB")
  expect with_third_line("{heading}: Sam, Sam") fails :introduced_twice(3, "Sam")
  expect with_third_line("{heading}: Cy\naway: Cy") fails :introduced_twice(5, "Cy")
}

test "an exchange can't introduce a name that begins with #, whatever hides it" {
  heading = each("people", "household")
  name = each("#3", "#", "# Di", "\u{200b}#3", "\u{feff} \u{200e}#3", "#\u{fe0f}\u{20e3}")
  for names in ["{name}", "Di,\u{a0}{name} , Ed", "{name}\naway: {name}"] {
    if name.ends_with("3") {
      expect with_third_line("{heading}: {names}") fails :name_like_comment(3, "{name}")
    } else {
      expect with_third_line("{heading}: {names}") fails :bad_line(3, :late_comment)
    }
  }
}

test "a # before a digit is fine later in an exchange's name, and anywhere in a plain list's task" {
  expect with_third_line("people: Flat #2\nFlat #2 only: Bob").choices.tasks_of[2] == [1]
  expect parse("Ann: #1\n#1: Ann\nBob: #2").tasks.spellings == ["#1", "#2"]
}

test "a name that's introduced nowhere is refused, even where it would change nothing" {
  line = each(
    "apart: Zed",
    "apart: Cy, Zed",
    "away: Zed",
    "Ann never: Cy, Zed",
    "Zed never: Ann",
    "Zed only: Ann",
    "Ann only: Zed\naway: Ann",
  )
  expect with_third_line(line) fails :not_introduced(3, "Zed")
}

test "an exchange with any one name misspelled in a rule is refused" (sample: ExchangeSample) {
  lines = sample.lines()
  for index, line in lines {
    if line.word is "people" | "household" { continue }

    places = line.names.size + if line.person.is_empty() { 0 } else { 1 }
    for place in 0..places {
      var typed = copy lines
      if place < line.names.size {
        typed[index].names[place] = "q"
      } else {
        typed[index].person = "q"
      }

      message = outcome([plain_exchange.text(typed)], :pairs([]))
      expect message.starts_with("line {index + 2}: \"q\" isn't introduced")
    }
  }
}

test "an exchange needs someone to take part" {
  expect parse(each("exchange", "exchange\npeople: A, B\naway: B, A")) fails :nobody_takes_part
}

test "a mistake in an exchange is refused" with scenarios {
  with_tool(() => {
    expect run_command("-", input: "exchange\npeople: Ann, Bob, Cy, Di\nAnn never: Bobb\n")
      == refused("line 3: \"Bobb\" isn't introduced on any `people:` or `household:` line")

    sams = "exchange\nhousehold: Ann, Sam\nhousehold: Bob, Sam\npeople: Cy, Di\n"
    expect run_command("-", input: sams) == refused("line 3: \"Sam\" is introduced twice")
    expect run_command("-", input: "exchange\npeople: Ann, Bob, #3\n#3 never: Ann\n")
      == refused("line 2: \"#3\" can't be a name, since a line that begins with `#` is a comment")
    expect run_command("-", input: "# Ours\nexchange\n\nAnn: Bob") == refused(
      "line 4: expected `people:`, `household:`, `apart:`, `away:`, `NAME never:` or `NAME only:`"
    )
    expect run_command("-", input: "exchange") == refused("nobody takes part in the exchange")
  })
}
