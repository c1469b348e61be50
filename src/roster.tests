import ./helpers { chars_where, neighbors, neighbors_exchange, placings }
import ./plain { Sample }

test "names are numbered as they appear" {
  roster = parse("# The office\nAnn Lee: Bob, Cy\n\nBob: Cy, Ann Lee\nCy:\n")
  expect roster.people.spellings == ["Ann Lee", "Bob", "Cy"]
  expect roster.tasks.spellings == ["Bob", "Cy", "Ann Lee"]
  expect roster.choices == Choices { task_count: 3, tasks_of: [[0, 1], [1, 2], []] }
}

test "a person's lines add up, and a repeated pair counts once" {
  expect parse("A: x\nB: y\nA: y, x, y").choices.tasks_of == [[0, 1], [1]]
}

test "a line that can't be understood is refused, with its number" {
  expect parse("A: x\n\nB x") fails :bad_line(3, :no_colon)
  expect parse("A: x B: y") fails :bad_line(1, :many_colons)
  expect parse("A, B: x, y") fails :bad_line(1, :many_people)
  expect parse(each(": x", "A: x,", "A: x, , y", "\u{200f}: x")) fails :bad_line(1, :blank_name)
  expect parse("\u{1b}[1m\r!: x") fails :bad_line(1, :stray_control)
  expect parse(['A', ':', 0xff]) fails :bad_line(1, :not_utf8)
}

test "a list needs a person, and no more tasks than people" {
  expect parse(each("", "# nobody yet\n")) fails :nobody
  expect parse("Ann: Bob\nBob: Ann, Anne") fails :spare_tasks(_, _)
}

test "a list reads back as the pairs that were written" (sample: Sample) {
  if sample.size == 0 { return }

  written = plain.allowed_tasks(sample.rows()).map(tasks => tasks.map(task => "t{task}"))
  var text = ""
  for person, tasks in written { text.add("p{person}: {tasks.join(", ")}\n") }

  roster = parse(text)
  expect roster.choices.tasks_of.map(tasks => tasks.map(task => roster.tasks.spellings[task]))
    == written
}

test "with any stray line break or control character, a list reads the same or is refused" {
  list = each(neighbors, neighbors_exchange)
  meant = parse(list).choices
  strays = chars_where(char => ["Cc", "Zl", "Zp"].has(unicode.category(char).label))
  expect strays.size == 67

  for stray in strays.filter(char => char is not '\t' | '\n') {
    for text in placings(list, stray, replaced: '\n') {
      found = parse(text) catch :bad_line(_, _) { continue }
      expect found.choices == meant
    }
  }
}

test "a list is an exchange just if its first line that counts says so" {
  expect parse("# Ours\n\n EXCHANGE \r\npeople: A, B").choices.tasks_of == [[1], [0]]
  expect parse("exchange:\npeople: A, B") fails :bad_line(1, :needs_exchange)
  expect parse("people: A\nexchange") fails :bad_line(1, :needs_exchange)
  expect parse("Ann: A\nexchange") fails :bad_line(2, :no_colon)
  expect parse("gift exchange\npeople: A") fails :bad_line(1, :no_colon)
}
