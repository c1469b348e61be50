// The limits on a group, an exchange and a grid, and the memory that a long list takes.
import tasks
import server/scenarios { CommandResult, run_command }
import ./answers { answer }
import ./helpers { outcome, refused, ring_of_33 }
import ./main { with_tool }
import ./roster { parse }

fn group_too_large(first: Str) -> CommandResult {
  refused(
    "{first} is in a group of 33 people whose draws depend on each other, "
      + "and the most that can be counted is 32"
  )
}

test "a group that's too large is refused" with scenarios {
  with_tool(() => {
    expect run_command("-", input: ring_of_33("P", "T")) == group_too_large("P1")
  })
}

test "of two groups that are too large, the first in the list is named" {
  // The first group could take the second's tasks, so the second is counted first.
  var input = "p0: t40\n"
  for person in 0..67 {
    next = if person < 34 { (person + 1) % 34 } else { 34 + (person - 33) % 33 }
    input.add("p{person}: t{person}, t{next}\n")
  }

  expect outcome([input], :pairs([])).starts_with("p0 is in a group of 34 people")
}

test "someone who's away doesn't count toward a group's 32" with scenarios {
  input = "exchange\npeople: {List.filled_by(33, k => "P{k + 1}").join(", ")}\naway: P7\n"
  expected = """
    32 people, 32 tasks
    Valid draws: 96,800,425,246,141,091,510,518,408,809,597,121

    Person  Task                                          Draws  Odds      Chance
    P1      P33   3,122,594,362,778,744,887,436,077,703,535,391  1/31       3.23%
    P1      P1                                                0   0/1  impossible

    """
  with_tool(() => {
    expect run_command("- P1:P33 P1:P1", input: input) == CommandResult { stdout: expected }
  })
}

test "an exchange may introduce 1,000 people, counting those who are away" {
  absent = List.filled_by(999, person => "p{person}").join(", ")
  full = "exchange\npeople: Ann, {absent}\naway: {absent}\n"
  expect parse(full).people.spellings == ["Ann"]
  expect parse("{full}household: Bob") fails :too_many_people(1_001)
}

test "an exchange is refused for having too many people, in all or in one group" with scenarios {
  crowd = List.filled_by(1_001, person => "p{person}")
  with_tool(() => {
    expect run_command("-", input: "exchange\npeople: {crowd.join(",")}")
      == refused("the exchange introduces 1,001 people, and the most that it may is 1,000")
    expect run_command("-", input: "exchange\npeople: {crowd[..34].join(",")}\naway: p0")
      == group_too_large("p1")
  })
}

fn too_many_rows(people: Str) -> CommandResult {
  refused("the grid would have rows for {people} people, and the most that it may have is 100")
}

test "a grid may have 100 people's rows, and no more" with scenarios {
  lines = List.filled_by(101, k => "P{k + 1}: T{k + 1}\n")
  full = lines[..100].join("")
  with_tool(() => {
    expect run_command("- --grid", input: full).stdout.lines().size == 104
    expect run_command("- --grid", input: lines.join("")) == too_many_rows("101")
    expect run_command("- --grid", input: "{full}Ann:\nBob:") == too_many_rows("102")
    expect run_command("- --all", input: lines.join("")).stdout.lines().size == 105
  })
}

test "only the rows that a grid would have count toward its limit" with scenarios {
  crowd = List.filled_by(101, person => "p{person}")
  home = "exchange\nhousehold: {crowd.join(",")}\n"
  with_tool(() => {
    expect run_command("- --grid", input: home) == too_many_rows("101")
    expect run_command("- --grid", input: "{home}away: p7").stdout.lines().size == 104
    expect run_command("- --grid", input: crowd.map(name => "{name}:").join("\n"))
      == CommandResult { stdout: "101 people, 0 tasks\nValid draws: 0\n" }
  })
}

test "too many rows are reported before a group that's too large" with scenarios {
  crowd = List.filled_by(101, person => "p{person}")
  with_tool(() => {
    expect run_command("- --grid", input: "exchange\npeople: {crowd.join(",")}")
      == too_many_rows("101")
    expect run_command("- --grid", input: "exchange\npeople: {crowd[..33].join(",")}")
      == group_too_large("p0")
  })
}

test "one long name doesn't take its length in memory for everyone" {
  // The boss's commas were left out, so all those choices are one name.
  var input = "boss: {List.filled_by(3_000, task => "t{task}").join(" ")}\n"
  for person in 0..3_000 { input.add("p{person}: t{person}\n") }

  limits = tasks.Limits { memory: 1 << 24 }
  expect tasks.isolated(limits: limits, () => answer(input, :pairs(["boss"]))).ends_with("forced\n")
}

test "a list of small groups takes memory in proportion to what's read and printed" {
  long = "x".repeat(20_000)
  (person, task) = each(("{long}", "t"), ("p", "{long}"), ("p", "t"))
  var input = "{person}: {task}\n"
  family = each(1, 2)
  for other in 0..1_000 { input.add("p{other}: t{other}, t{other ^ (family - 1)}\n") }

  asked: List<Text> = each([], [person], ["p0"], ["p0:{task}", "{person}:t0", "p1"])
  output = answer(input, :pairs(asked))
  limits = tasks.Limits { memory: 200 * (input.size + output.size) }
  expect tasks.isolated(limits: limits, () => answer(input, :pairs(asked))) == output
}
