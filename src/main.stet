// The command line, the input and the exit codes. No other module uses a port.
import cli
import io
import system
import ./answers { Question, answer }

// Counts the valid draws of a gift exchange, or any one-to-one matching of people to tasks.
// FILE has a line such as `Ann: Bob, Cy` for each person's choices, and - is standard input.
// Or its first line is `exchange`, and everyone may draw anyone else, unless a line bars it:
//   people: Ann, Bob       introduces these people
//   household: Cy, Di, Ed  introduces these people, who may not draw each other
//   apart: Ann, Cy         these may not draw each other
//   Ann never: Bob, Di     Ann may not draw these
//   Bob only: Di, Ed       Bob may draw nobody else
//   away: Ed               these sit out
// A PAIR such as Ann:Bob prints that pair's odds, and Ann alone prints those of all her choices.
data Options {
  file: cli.FileOrDash,
  requests: List<Text>,
  all: Bool,   // print the odds of every allowed pair
  grid: Bool,  // print every chance in one grid
}
  where not all or requests.is_empty(), "give either --all or the pairs, not both",
    not grid or (not all and requests.is_empty()), "give --grid without --all or any pairs"

Options is cli.Cli { file as "FILE", requests as "PAIR", all as "-a --all" }

fn Options.question(self) -> Question {
  if @grid { :grid } else if @all { :all_pairs } else { :pairs(@requests) }
}

fn complain(exit_code: u8, message: Str) -> u8 {
  io.report(exit_code, "draws: {system.unquoted_line(message)}")
}

fn main() -> u8 {
  options = cli.read<Options>("draws") catch e { return cli.report(e) }
  input = io.reader_or_stdin(options.file.path()).read_all() catch e { return complain(2, "{e}") }
  output = answer(input, options.question()) catch refusal { return complain(1, refusal.message) }

  io.with_stdout(print => print(output)) catch e {
    return complain(3, "the output is incomplete: {e}")
  }

  0
}
