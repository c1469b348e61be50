// The command line, the input and the exit codes. No other module uses a port.
import cli
import io
import system
import ./report
import ./roster
import ./tally

// Counts the valid draws of a gift exchange, or any one-to-one matching of people to tasks.
// FILE has a line such as `Ann: Bob, Cy` for each person's choices, and - is standard input.
data Options { file: cli.FileOrDash }

Options is cli.Cli { file as "FILE" }

// Why there's no answer, in words for the user.
type Refusal { message: Text }

fn answer(input: [u8]) -> Text {
  listed = roster.parse(input) catch e { fail Refusal { message: report.list_error(e) } }
  counted = tally.count(listed.choices, []) catch group {
    fail Refusal { message: report.group_too_large(listed, group) }
  }

  report.summary(listed, counted)
}

fn complain(exit_code: u8, message: Str) -> u8 {
  io.report(exit_code, "draws: {system.unquoted_line(message)}")
}

fn main() -> u8 {
  options = cli.read<Options>("draws") catch e { return cli.report(e) }
  input = io.reader_or_stdin(options.file.path()).read_all() catch e { return complain(2, "{e}") }
  output = answer(input) catch refusal { return complain(1, refusal.message) }
  io.with_stdout(print => print(output)) catch e {
    return complain(3, "the output is incomplete: {e}")
  }

  0
}
