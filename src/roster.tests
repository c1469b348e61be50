import ./plain { Sample }

test "names are numbered as they appear" {
  roster = parse("# The office\nAnn Lee: Bob, Cy\n\nBob: Cy, Ann Lee\nCy:\n")
  expect roster.people.spellings == ["Ann Lee", "Bob", "Cy"]
  expect roster.tasks.spellings == ["Bob", "Cy", "Ann Lee"]
  expect roster.choices == Choices { task_count: 3, tasks_of: [[0, 1], [1, 2], []] }
}

test "a person's lines add up, and a repeated pair counts once" {
  expect parse("A: x\nB: y\nA: y, x, y").choices.tasks_of == [[0, 1], [1]]
}

test "a list needs a person, and no more tasks than people" {
  expect parse(each("", "# nobody yet\n")) fails :nobody
  expect parse("Ann: Bob\nBob: Ann, Anne") fails :spare_tasks(_, _)
}

test "a list reads back as the pairs that were written" (sample: Sample) {
  if sample.size == 0 { return }

  written = plain.allowed_tasks(sample.rows()).map(tasks => tasks.map(task => "t{task}"))
  var text = ""
  for person, tasks in written { text.add("p{person}: {tasks.join(", ")}\n") }

  roster = parse(text)
  expect roster.choices.tasks_of.map(tasks => tasks.map(task => roster.tasks.spellings[task]))
    == written
}

test "a list is an exchange just if its first line that counts says so" {
  expect parse("# Ours\n\n EXCHANGE \r\npeople: A, B").choices.tasks_of == [[1], [0]]
  expect parse("exchange:\npeople: A, B") fails :bad_line(1, :needs_exchange)
  expect parse("people: A\nexchange") fails :bad_line(1, :needs_exchange)
  expect parse("Ann: A\nexchange") fails :bad_line(2, :no_colon)
  expect parse("gift exchange\npeople: A") fails :bad_line(1, :no_colon)
}
