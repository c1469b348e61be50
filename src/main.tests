// These tests run the real main on a simulated machine.
import tasks
import server/scenarios { CommandResult, run_command, start_command }

const office = """
  # Nobody draws themselves, and Ann and Bob are a couple.
  Ann: Cy, Di, Ed
  Bob: Cy, Di, Ed
  Cy: Ann, Bob, Di, Ed
  Di: Ann, Bob, Cy, Ed
  Ed: Ann, Bob, Cy, Di
  """

fn with_tool(scene: fn()) {
  scenarios.run(main, autostart: false, files: [("office", office)], scene)
}

fn refused(message: Str) -> CommandResult {
  CommandResult { exit_code: 1, stderr: "draws: {message}\n" }
}

test "it prints the number of draws" with scenarios {
  with_tool(() => {
    expect run_command("office") == CommandResult { stdout: "5 people, 5 tasks\nValid draws: 24\n" }
    expect run_command("-", input: "A: x, y\nB: x, y\nC: x, z")
      == CommandResult { stdout: "3 people, 3 tasks, 2 independent groups\nValid draws: 2\n" }
    expect run_command("-", input: "A: x\nB: x")
      == CommandResult { stdout: "2 people, 1 task\nValid draws: 0\n" }
  })
}

test "a mistake in the list is refused" with scenarios {
  with_tool(() => {
    expect run_command("-", input: "A: x\nB: y,") == refused("line 2: a name is missing")
    expect run_command("-", input: "") == refused("the list has nobody in it")

    spare = "there are 3 tasks for 2 people, but a draw has to give out every task"
    expect run_command("-", input: "A: x, y\nB: z") == refused(spare)
    expect run_command("-", input: "Ann: Bob\nBob: Ann, Anne")
      == refused("{spare}. These have no line of their own: Anne")
  })
}

test "a group that's too large is refused" with scenarios {
  ring = List.filled_by(33, person => "p{person}: t{person}, t{(person + 1) % 33}").join("\n")
  with_tool(() => {
    expect run_command("-", input: ring) == refused(
      "p0 is in a group of 33 people whose draws depend on each other, and the most that can be counted is 32"
    )
  })
}

test "a wrong command line or a missing file ends with 2" with scenarios {
  with_tool(() => {
    expect run_command("x")
      == CommandResult { exit_code: 2, stderr: "draws: \"x\": no such file or folder\n" }
    expect run_command("").exit_code == 2
    expect run_command("--help").stdout.contains("usage")
  })
}

test "a reader that goes away ends the tool with 141" with scenarios {
  with_tool(() => {
    process = start_command("office")
    process.close_output()
    expect process.wait_for_exit(1m) == 141
  })
}

// Changes one byte of a valid list, or cuts the list short there.
test "a damaged list is answered or refused, without a panic or a hang" (
  position: u16,
  new_byte: u8?,
) {
  var input = copy office.bytes
  index = Int(position) % input.size
  if new_byte is some(byte) { input[index] = byte } else { input.truncate(index) }

  text = tasks.isolated(limits: tasks.Limits { cpu: :total(5s), memory: 1 << 28 }, () => {
    answer(input) catch refusal { refusal.message }
  })

  expect not text.is_empty()
}
