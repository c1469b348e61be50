// The command line, the input and the exit codes. No other module uses a port.
import cli
import io
import system
import ./grid { Grid }
import ./matrix { Pair }
import ./report
import ./requests
import ./roster { Roster }
import ./ryser
import ./tally

// Counts the valid draws of a gift exchange, or any one-to-one matching of people to tasks.
// FILE has a line such as `Ann: Bob, Cy` for each person's choices, and - is standard input.
// Or its first line is `exchange`, and everyone may draw anyone else, unless a line bars it:
//   people: Ann, Bob       introduces these people
//   household: Cy, Di, Ed  introduces these people, who may not draw each other
//   apart: Ann, Cy         these may not draw each other
//   Ann never: Bob, Di     Ann may not draw these
//   Bob only: Di, Ed       Bob may draw nobody else
//   away: Ed               these sit out
// A PAIR such as Ann:Bob prints that pair's odds, and Ann alone prints those of all her choices.
data Options {
  file: cli.FileOrDash,
  requests: List<Text>,
  all: Bool,   // print the odds of every allowed pair
  grid: Bool,  // print every chance in one grid
}
  where not all or requests.is_empty(), "give either --all or the pairs, not both",
    not grid or (not all and requests.is_empty()), "give --grid without --all or any pairs"

Options is cli.Cli { file as "FILE", requests as "PAIR", all as "-a --all" }

// What's wanted besides the total.
type Question = pairs(requests: List<Text>) | all_pairs | grid

fn Options.question(self) -> Question {
  if @grid { :grid } else if @all { :all_pairs } else { :pairs(@requests) }
}

// Why there's no answer, in words for the user.
type Refusal { message: Text }

fn answer(input: [u8], question: Question) -> Text {
  // What's written out is exact for the list as it was read, and for the pairs that it's shown
  // beside.
  claim before report.summary(shown, numbers) {
    last roster.parse(input) returned parsed
      and identical(parsed, shown)
      and if ryser.sums_were_right() { numbers.total.value() == shown.choices.draws() }
  }

  claim before report.pair_table(shown, shown_pairs, numbers) {
    last roster.parse(input) returned parsed
      and identical(parsed, shown)
      and if ryser.sums_were_right() { numbers.is_exact(shown.choices, shown_pairs) }
  }

  claim before report.grid_table(shown, cells) {
    last roster.parse(input) returned parsed
      and identical(parsed, shown)
      and if ryser.sums_were_right() { cells.is_exact(shown.choices) }
  }

  listed = roster.parse(input) catch e { fail Refusal { message: report.list_error(e) } }
  has_grid = question is :grid and listed.choices.task_count > 0
  if has_grid and listed.choices.tasks_of.size > grid.max_rows {
    fail Refusal { message: report.grid_too_large(listed) }
  }

  pairs = match question {
    :pairs(asked) => requested_pairs(listed, asked)
    :all_pairs | :grid => requests.all_allowed(listed)
  }

  // allow(slow-guard): it is one more pass over the pairs that were asked about.
  counted = tally.count(listed.choices, pairs) catch group {
    fail Refusal { message: report.group_too_large(listed, group) }
  }

  summary = report.summary(listed, counted)
  if has_grid {
    return "{summary}\n{report.grid_table(listed, Grid.of(listed, pairs, counted))}"
  }

  if pairs.is_empty() { summary } else { "{summary}\n{report.pair_table(listed, pairs, counted)}" }
}

fn requested_pairs(listed: Roster, asked: [Text]) -> List<Pair> {
  asked.flat_map(request => requests.pairs_for(listed, request)) catch unknown {
    fail Refusal { message: report.unknown_name(listed, unknown) }
  }
}

fn complain(exit_code: u8, message: Str) -> u8 {
  io.report(exit_code, "draws: {system.unquoted_line(message)}")
}

fn main() -> u8 {
  options = cli.read<Options>("draws") catch e { return cli.report(e) }
  input = io.reader_or_stdin(options.file.path()).read_all() catch e { return complain(2, "{e}") }
  output = answer(input, options.question()) catch refusal { return complain(1, refusal.message) }

  io.with_stdout(print => print(output)) catch e {
    return complain(3, "the output is incomplete: {e}")
  }

  0
}
