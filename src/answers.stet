// Takes a list and a question through reading, counting and writing out.
import ./grid { Grid }
import ./matrix { Pair }
import ./refusals
import ./report
import ./requests
import ./roster { Roster }
import ./ryser
import ./tally

// What's wanted besides the total.
pub type Question = pairs(requests: List<Text>) | all_pairs | grid

// Why there's no answer, in words for the user.
pub data Refusal { message: Text }

pub fn answer(input: [u8], question: Question) -> Text {
  // What's written out is exact for the list as it was read, and for the pairs that it's shown
  // beside.
  claim before report.summary(shown, numbers) {
    last roster.parse(input) returned parsed
      and identical(parsed, shown)
      and if ryser.sums_were_right() { numbers.total.value() == shown.choices.draws() }
  }

  claim before report.pair_table(shown, shown_pairs, numbers) {
    last roster.parse(input) returned parsed
      and identical(parsed, shown)
      and if ryser.sums_were_right() { numbers.is_exact(shown.choices, shown_pairs) }
  }

  claim before report.grid_table(shown, cells) {
    last roster.parse(input) returned parsed
      and identical(parsed, shown)
      and if ryser.sums_were_right() { cells.is_exact(shown.choices) }
  }

  listed = roster.parse(input) catch e { fail Refusal { message: refusals.list_error(e) } }
  has_grid = question is :grid and listed.choices.task_count > 0
  if has_grid and listed.choices.tasks_of.size > grid.max_rows {
    fail Refusal { message: refusals.grid_too_large(listed) }
  }

  pairs = match question {
    :pairs(asked) => requested_pairs(listed, asked)
    :all_pairs | :grid => requests.all_allowed(listed)
  }

  // allow(slow-guard): it is one more pass over the pairs that were asked about.
  counted = tally.count(listed.choices, pairs) catch group {
    fail Refusal { message: refusals.group_too_large(listed, group) }
  }

  summary = report.summary(listed, counted)
  if has_grid {
    return "{summary}\n{report.grid_table(listed, Grid.of(listed, pairs, counted))}"
  }

  if pairs.is_empty() { summary } else { "{summary}\n{report.pair_table(listed, pairs, counted)}" }
}

fn requested_pairs(listed: Roster, asked: [Text]) -> List<Pair> {
  asked.flat_map(request => requests.pairs_for(listed, request)) catch unknown {
    fail Refusal { message: refusals.unknown_name(listed, unknown) }
  }
}
