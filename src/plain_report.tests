// A slow, obvious way to work out what's printed for a pair. It calls none of the program's code.
import ./plain

// The words of a pair's row, worked out in small numbers.
pub fn plain_row(rows: [List<Bool>], person: Int, task: Int) -> Text {
  total = Int(plain.count_draws(rows))
  count = Int(plain.count_pair_draws(rows, person, task))
  odds = if total == 0 { "-" } else { "{count / count.gcd(total)}/{total / count.gcd(total)}" }
  chance = if count == 0 {
    "impossible"
  } else if count == total {
    "forced"
  } else {
    "{((F64(10_000 * count) / F64(total)).round() / 100.0).to_fixed(2)}%"
  }

  "p{person} t{task} {count.with_commas()} {odds} {chance}"
}

// An allowed pair's cell, found by trying each percentage from the top.
pub fn plain_cell(count: i128, total: i128) -> Text {
  if count == 0 { return "0%" }
  if count == total { return "100%" }

  var nearest = 100
  for percent in reverse 0..100 {
    if (100 * count - percent * total).abs() < (100 * count - nearest * total).abs() {
      nearest = percent
    }
  }

  if nearest == 0 { "<1%" } else if nearest == 100 { ">99%" } else { "{nearest}%" }
}
