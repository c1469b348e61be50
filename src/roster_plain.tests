// Reading a plain list, and the mistakes that only a plain list can have.
import server/scenarios { run_command }
import ./helpers { refused }
import ./main { with_tool }
import ./plain { Sample }

test "names are numbered as they appear" {
  roster = parse("# The office\nAnn Lee: Bob, Cy\n\nBob: Cy, Ann Lee\nCy:\n")
  expect roster.people.spellings == ["Ann Lee", "Bob", "Cy"]
  expect roster.tasks.spellings == ["Bob", "Cy", "Ann Lee"]
  expect roster.choices == Choices { task_count: 3, tasks_of: [[0, 1], [1, 2], []] }
}

test "a person's lines add up, and a repeated pair counts once" {
  expect parse("A: x\nB: y\nA: y, x, y").choices.tasks_of == [[0, 1], [1]]
}

test "a list reads back as the pairs that were written" (sample: Sample) {
  if sample.size == 0 { return }

  written = plain.allowed_tasks(sample.rows()).map(tasks => tasks.map(task => "t{task}"))
  var text = ""
  for person, tasks in written { text.add("p{person}: {tasks.join(", ")}\n") }

  roster = parse(text)
  expect roster.choices.tasks_of.map(tasks => tasks.map(task => roster.tasks.spellings[task]))
    == written
}

test "a list needs a person, and no more tasks than people" {
  expect parse(each("", "# nobody yet\n")) fails :nobody
  expect parse("Ann: Bob\nBob: Ann, Anne") fails :spare_tasks(_, _)
}

test "a mistake in the list is refused" with scenarios {
  with_tool(() => {
    expect run_command("-", input: "A: x\nB: y,") == refused("line 2: a name is missing")
    expect run_command("-", input: "") == refused("the list has nobody in it")

    spare = "there are 3 tasks for 2 people, but a draw has to give out every task"
    expect run_command("-", input: "A: x, y\nB: z") == refused(spare)
    expect run_command("-", input: "Ann: Bob\nBob: Ann, Anne")
      == refused("{spare}. These have no line of their own: Anne")
  })
}
