import ./plain { Sample }
import ./requests

test "an open pair never reads as 0% or 100%" {
  expect describe_chance(:remote) == "<0.01%" and describe_chance(:nearly_certain) == ">99.99%"
  expect describe_chance(:about(1)) == "0.01%" and describe_chance(:about(9_999)) == "99.99%"
}

// Works in the whole list's long numbers, and leaves the layout to the library.
fn plain_pair_table(roster: Roster, pairs: [Pair], tally: Tally) -> Text {
  var rows: List<List<Text>> = [["Person", "Task", "Draws", "Odds", "Chance"]]
  for index, pair in pairs {
    count = tally.findings[index].draws
    common = count.gcd(tally.total)
    terms = [count, tally.total].filter_map(
      number => number.div_rem(common)?.quotient.to_integer().to_i128()
    )
    rows.push([
      roster.people.spellings[pair.person],
      roster.tasks.spellings[pair.task],
      with_commas(count),
      if terms is [above, below] { "{above}/{below}" } else { "-" },
      describe_chance(
        if terms is [above, below] { odds.chance<basis_points>(above, below) } else { :impossible }
      ),
    ])
  }

  unicode.format_table(rows, [:left, :left, :right, :right, :right])
}

const odd_names: List<Text> = [
  "Al",
  "Zoe\u{308}",
  "\u{5c71}\u{7530}\u{592a}\u{90ce}",
  "ab\t\u{200b}",
  "x \u{200e}",
  "\u{301}\u{200f}",
  "a|",
  "\u{202e}[1m!",
  "Maximiliana",
]

test "the table is the plain one, whatever the names" (sample: Sample, first: u8) {
  var input = ""
  for person, tasks in plain.allowed_tasks(sample.rows()) {
    input.add("{odd_names[person]}: {tasks.map(task => odd_names[8 - task]).join(",")}\n")
  }

  if input.is_empty() { return }

  listed = roster.parse(input)
  allowed = requests.all_allowed(listed)
  pairs = allowed[first % (allowed.size + 1)..]
  counted = tally.count(listed.choices, pairs)
  expect pair_table(listed, pairs, counted) == plain_pair_table(listed, pairs, counted)
}
