// The total and the pairs' odds that a list is answered with.
import tasks
import server/scenarios { CommandResult, run_command }
import ./helpers { list_with_remote_pair, office, office_exchange, outcome_of_bytes }
import ./main { with_tool }
import ./plain { Sample }
import ./plain_report { plain_row }

const five_friends = """
  # Nobody draws themselves, and Ann and Bob are a couple.
  Ann: Cy, Di, Ed
  Bob: Cy, Di, Ed
  Cy: Ann, Bob, Di, Ed
  Di: Ann, Bob, Cy, Ed
  Ed: Ann, Bob, Cy, Di
  """

test "it prints the number of draws" with scenarios {
  with_tool(() => {
    expect run_command("-", input: five_friends)
      == CommandResult { stdout: "5 people, 5 tasks\nValid draws: 24\n" }
    expect run_command("-", input: "A: x, y\nB: x, y\nC: x, z")
      == CommandResult { stdout: "3 people, 3 tasks, 2 independent groups\nValid draws: 2\n" }
    expect run_command("-", input: "A: x\nB: x")
      == CommandResult { stdout: "2 people, 1 task\nValid draws: 0\n" }
  })
}

test "it prints the odds of the pairs and people that are asked about" with scenarios {
  expected = """
    5 people, 5 tasks
    Valid draws: 24

    Person  Task  Draws  Odds      Chance
    Cy      Ann       8   1/3      33.33%
    Cy      Bob       8   1/3      33.33%
    Cy      Di        4   1/6      16.67%
    Cy      Ed        4   1/6      16.67%
    Ann     Bob       0   0/1  impossible

    """
  with_tool(() => {
    expect run_command("- Cy ann:BOB", input: five_friends) == CommandResult { stdout: expected }
  })
}

test "the example prints what README.md shows" with scenarios {
  expected = """
    6 people, 6 tasks, 2 independent groups
    Valid draws: 16

    Person  Task  Draws  Odds      Chance
    Ann     Cy        8   1/2      50.00%
    Ann     Di        8   1/2      50.00%
    Ann     Ed        0   0/1  impossible
    Flo     Ed       16   1/1      forced

    """
  with_tool(() => {
    expect run_command("- Ann Flo:Ed", input: office) == CommandResult { stdout: expected }
    expect run_command("- Ann Flo:Ed", input: office_exchange) == CommandResult { stdout: expected }
  })
}

test "it points out forced pairs, and allowed ones that can't be drawn" with scenarios {
  expected = """
    3 people, 3 tasks, 2 independent groups
    Valid draws: 2

    Person  Task  Draws  Odds      Chance
    A       x         1   1/2      50.00%
    A       y         1   1/2      50.00%
    B       y         1   1/2      50.00%
    B       x         1   1/2      50.00%
    C       x         0   0/1  impossible
    C       z         2   1/1      forced

    """
  with_tool(() => {
    expect run_command("- --all", input: "A: x, y\nB: y, x\nC: x, z")
      == CommandResult { stdout: expected }
  })
}

test "it doesn't show an open pair as impossible or forced" {
  expected = """
    17 people, 17 tasks
    Valid draws: 32,769

    Person  Task   Draws         Odds   Chance
    Ann     x     32,768  32768/32769  >99.99%
    Ann     t0         1      1/32769   <0.01%

    """
  expect answer(list_with_remote_pair(16), :pairs(["Ann"])) == expected
}

test "with no draw, every pair is impossible" with scenarios {
  expected = """
    2 people, 1 task
    Valid draws: 0

    Person  Task  Draws  Odds      Chance
    A       x         0     -  impossible

    """
  with_tool(() => {
    expect run_command("- A", input: "A: x\nB: x") == CommandResult { stdout: expected }
  })
}

test "the counts of many groups are printed in full" {
  var input = ""
  for person in 0..125 {
    family = List.filled_by(5, k => person / 5 * 5 + k).filter(other => other != person)
    input.add("P{person}: {family.map(other => "P{other}").join(", ")}\n")
  }

  expected = """
    125 people, 125 tasks, 25 independent groups
    Valid draws: 121,987,944,123,281,928,470,243,645,070,631,579,418,624

    Person  Task                                                   Draws  Odds      Chance
    P0      P1    30,496,986,030,820,482,117,560,911,267,657,894,854,656   1/4      25.00%
    P0      P5                                                         0   0/1  impossible

    """
  expect answer(input, :pairs(["P0:P1", "P0:P5"])) == expected
}

test "all that it prints matches a plain count" (sample: Sample) {
  rows = sample.rows()
  if rows.is_empty() { return }

  var input = "", expected = List<Text>()
  for person, allowed in plain.allowed_tasks(rows) {
    input.add("p{person}: {allowed.map(task => "t{task}").join(", ")}\n")
    for task in allowed { expected.push(plain_row(rows, person, task)) }
  }

  output = answer(input, :all_pairs)
  lines = output.lines()
  expect lines[1] == "Valid draws: {Int(plain.count_draws(rows)).with_commas()}"
  expect lines.filter(line => line.starts_with("p")).map(line => line.words().list().join(" "))
    == expected
}

const every_kind_of_line = """
  exchange
  household: Ann, Bob
  people: Cy, Di, Ed, Flo
  apart: Cy, Di
  Ann never: Ed
  Ed only: Ann, Cy, Flo
  away: Flo
  """

// Changes one byte of a valid list, or cuts the list short there.
test "a damaged list is answered or refused, without a panic or a hang" (
  position: u16,
  new_byte: u8?,
) {
  var input = copy each(office, every_kind_of_line).bytes
  index = Int(position) % input.size
  if new_byte is some(byte) { input[index] = byte } else { input.truncate(index) }

  question = each(Question.all_pairs, Question.grid)
  text = tasks.isolated(limits: tasks.Limits { cpu: :total(5s), memory: 1 << 28 }, () => {
    outcome_of_bytes(input, question)
  })

  expect not text.is_empty()
}
