// What `--grid` prints. Its limit of 100 rows is tested in limits.tests.
import random
import server/scenarios
import ./answers { answer }
import ./helpers { expect_grid, list_with_remote_pair, office, office_exchange }
import ./plain { Sample }
import ./plain_exchange { ExchangeSample }
import ./plain_report { plain_cell }

test "the grid shows barred, impossible, open and forced pairs" with scenarios {
  expected = """
    6 people, 6 tasks, 2 independent groups
    Valid draws: 16

    Person  Ann  Bob   Cy   Di    Ed  Flo
    Ann       -    -  50%  50%    0%    -
    Bob       -    -  25%  25%     -  50%
    Cy      31%  31%    -  13%    0%  25%
    Di      44%  44%  13%    -    0%    -
    Ed      25%  25%  13%  13%     -  25%
    Flo       -    -    -    -  100%    -

    """
  expect_grid(office_exchange, expected)
  expect_grid(office, expected)
}

test "the grid has the tasks with people's names first, spelled as tasks" with scenarios {
  input = """
    Mary Ann: Washing up, cy, #2
    Bob: #2, Mary Ann, Washing up
    Cy: Mary Ann, #2
    Di: Cy, Washing up, Mary Ann, #2
    """
  expected = """
    4 people, 4 tasks
    Valid draws: 7

    Person    Mary Ann   cy  Washing up   #2
    Mary Ann         -  57%         29%  14%
    Bob            29%    -         43%  29%
    Cy             57%    -           -  43%
    Di             14%  43%         29%  14%

    """
  expect_grid(input, expected)
}

test "with no draw the grid is still printed, without those who are away" with scenarios {
  input = """
    exchange
    household: Ann, Bob, Cy
    people: Flat #2, Di, Ed
    away: Di
    """
  expected = """
    5 people, 5 tasks
    Valid draws: 0

    Person   Ann  Bob  Cy  Flat #2  Ed
    Ann        -    -   -       0%  0%
    Bob        -    -   -       0%  0%
    Cy         -    -   -       0%  0%
    Flat #2   0%   0%  0%        -  0%
    Ed        0%   0%  0%       0%   -

    """
  expect_grid(input, expected)
}

test "the grid shows where a dozen people's draw is lopsided" with scenarios {
  input = """
    exchange
    household: Ann, Bob, Cy, Di, Ed
    household: Flo, Gus, Hal
    household: Ida, Jo
    people: Kit, Lu
    # Last year
    Ann never: Flo
    Bob never: Ida
    Flo never: Ann
    Kit never: Cy
    Lu only: Ann, Bob, Gus, Kit
    """
  expected = """
    12 people, 12 tasks
    Valid draws: 1,253,952

    Person  Ann  Bob   Cy   Di   Ed  Flo  Gus  Hal  Ida   Jo  Kit   Lu
    Ann       -    -    -    -    -    -  16%  18%  21%  17%  14%  15%
    Bob       -    -    -    -    -  22%  15%  18%    -  17%  13%  15%
    Cy        -    -    -    -    -  18%  13%  15%  17%  14%  11%  12%
    Di        -    -    -    -    -  18%  13%  15%  17%  14%  11%  12%
    Ed        -    -    -    -    -  18%  13%  15%  17%  14%  11%  12%
    Flo       -  12%  23%  19%  19%    -    -    -   8%   7%   6%   6%
    Gus     12%  11%  20%  17%  17%    -    -    -   7%   6%   5%   5%
    Hal     12%  11%  20%  17%  17%    -    -    -   7%   6%   5%   5%
    Ida     12%  10%  18%  15%  15%   7%   5%   6%    -    -   5%   5%
    Jo      12%  10%  18%  15%  15%   7%   5%   6%    -    -   5%   5%
    Kit     13%  12%    -  17%  17%   8%   6%   7%   8%   7%    -   6%
    Lu      40%  33%    -    -    -    -  14%    -    -    -  13%    -

    """
  expect_grid(input, expected)
}

test "the grid is left out just if there are no tasks" with scenarios {
  expect_grid("A:\nB:", "2 people, 0 tasks\nValid draws: 0\n")
  expect_grid(
    "A:\nB: x",
    "2 people, 1 task\nValid draws: 0\n\nPerson   x\nA        -\nB       0%\n",
  )
  expect_grid("exchange\npeople: A", "1 person, 1 task\nValid draws: 0\n\nPerson  A\nA       -\n")
}

test "the grid lines up names by how wide they look, and makes them safe to print" {
  output = answer("Zoe\u{308}: \u{5c71}\u{7530}\u{592a}\nab\t\u{200e}: x\u{200e}", :grid)
  expect output.lines()[3..] == [
    "Person  \u{5c71}\u{7530}\u{592a}     x",
    "Zoe\u{308}       100%     -",
    "ab\u{fffd}          -  100%",
  ]
}

test "the grid doesn't show an open pair as impossible or forced" with scenarios {
  expected = """
    10 people, 10 tasks
    Valid draws: 257

    Person     x   t0   t1   t2   t3   t4   t5   t6   t7   t8
    Ann     >99%  <1%    -    -    -    -    -    -    -    -
    p0       <1%  <1%  <1%   1%   2%   3%   6%  12%  25%  50%
    p1         -  50%  50%    -    -    -    -    -    -    -
    p2         -  25%  25%  50%    -    -    -    -    -    -
    p3         -  12%  12%  25%  50%    -    -    -    -    -
    p4         -   6%   6%  12%  25%  50%    -    -    -    -
    p5         -   3%   3%   6%  12%  25%  50%    -    -    -
    p6         -   2%   2%   3%   6%  12%  25%  50%    -    -
    p7         -   1%   1%   2%   3%   6%  12%  25%  50%    -
    p8         -  <1%  <1%   1%   2%   3%   6%  12%  25%  50%

    """
  expect_grid(list_with_remote_pair(9), expected)
}

fn grid_words(input: Str) -> List<List<Text>> {
  output = answer(input, :grid)
  output.lines()[3..].map(line => line.words().map(word => "{word}"))
}

test "a plain list's grid matches a plain count" (sample: Sample) {
  rows = sample.rows()

  // About half of the tasks have a person's name, and the choices are listed in any order.
  var rng = random.new(sample.seed), names = List.filled_by(2 * rows.size, k => "P{k}")
  rng.shuffle(edit names)
  var input = "", listed = List<Size>()
  for person, allowed in plain.allowed_tasks(rows) {
    var choices = copy allowed
    rng.shuffle(edit choices)
    input.add("p{person}: {choices.map(task => names[task]).join(", ")}\n")
    for task in choices { listed.push_unique(task) }
  }

  if listed.is_empty() { return }

  var columns = plain.everyone(rows.size)
    .flat_map(person => { listed.filter(task => names[task] == "P{person}") })
  for task in listed { columns.push_unique(task) }

  var expected: List<List<Text>> = [["Person"]]
  for task in columns { expected[0].push(names[task]) }
  total = plain.count_draws(rows)
  for person, row in rows {
    expected.push(
      ["p{person}"] + columns.map(task => {
        if row[task] {
          plain_cell(plain.count_pair_draws(rows, person, task), total)
        } else {
          "-"
        }
      })
    )
  }

  expect grid_words(input) == expected
}

// The cell for the count and the total that are printed when this one pair is asked about.
fn cell_by_asking(input: Str, request: Text) -> Text {
  output = answer(input, :pairs([request])).replace(",", "")
  numbers = [4, 1].map(line => {
    output.lines()[line].words().list()[2].to_int() else panic("the third word is a count")
  })

  plain_cell(numbers[0], numbers[1])
}

test "an exchange's grid agrees with asking about each pair" (sample: ExchangeSample) {
  lines = sample.lines()
  input = plain_exchange.text(lines)
  people = plain_exchange.participants(lines)
  if people.is_empty() { return }

  var expected: List<List<Text>> = [["Person"]]
  expected[0].extend(people)
  for person in people {
    choices = plain_exchange.choices(lines, person)
    expected.push(
      [person] + people.map(task => {
        if choices.has(task) { cell_by_asking(input, "{person}:{task}") } else { "-" }
      })
    )
  }

  expect grid_words(input) == expected
}
