// What an exchange allows, and how it's answered. For reading one, see roster_exchange.tests.
import server/scenarios { CommandResult, run_command }
import ./answers { Refusal, answer }
import ./helpers { office_exchange }
import ./main { with_tool }
import ./plain_exchange { ExchangeSample }

fn choices_of(size: Size, rules: List<Rule>) -> List<List<Size>> {
  Exchange { size, rules }.choices().tasks_of
}

test "everyone may draw anyone but themselves" {
  expect choices_of(3, []) == [[1, 2], [0, 2], [0, 1]]
  expect choices_of(1, []) == [[]]
}

test "being apart goes both ways, and doesn't spread" {
  expect choices_of(3, [:apart([0, 1]), :apart([1, 2, 2])]) == [[2], [], [0]]
}

test "`never` goes one way" {
  expect choices_of(3, [:never_draws(0, [1, 1])]) == [[2], [0, 2], [0, 1]]
}

test "`only` lines add up, and lift no bar" {
  expect choices_of(4, [:only_draws(0, [3, 0]), :only_draws(0, [1, 3])])[0] == [1, 3]

  bar: Rule = each(:apart([1, 0]), :never_draws(0, [1]))
  expect choices_of(4, [bar, :only_draws(0, [1, 2])])[0] == [2]
  expect choices_of(4, [:only_draws(0, [1, 2]), bar])[0] == [2]
}

test "those who are away neither draw nor are drawn" {
  exchange = Exchange { size: 4, rules: [:away([1]), :apart([1, 2, 3]), :away([1, 1])] }
  expect exchange.participants() == [0, 2, 3]
  expect exchange.choices() == Choices { task_count: 3, tasks_of: [[1, 2], [0], [0]] }
}

test "someone whose `only` names are all away has no choices" {
  expect choices_of(3, [:only_draws(0, [2]), :away([2])]) == [[], [0]]
}

test "a pair that an exchange bars is impossible" with scenarios {
  expected = """
    6 people, 6 tasks, 2 independent groups
    Valid draws: 16

    Person  Task  Draws  Odds      Chance
    Ann     Cy        8   1/2      50.00%
    Ann     Di        8   1/2      50.00%
    Ann     Ed        0   0/1  impossible
    Flo     Ed       16   1/1      forced
    Bob     Ann       0   0/1  impossible
    Ed      Bob       4   1/4      25.00%

    """
  with_tool(() => {
    expect run_command("- Ann Flo:Ed Bob:Ann Ed:Bob", input: office_exchange)
      == CommandResult { stdout: expected }
  })
}

test "an exchange is printed in the order and spelling that it was introduced in" with scenarios {
  input = """
    Exchange
    mary  ann ONLY: ed, Bob, Gus, Mary Ann
    away: gus
    Household: Mary Ann, Bob
    people: Cy, Gus, Di, Ed
    apart: Bob, Cy
    apart: Cy, Di, Gus
    Mary Ann only: Cy
    Ed never: Di
    Gus only: Ed
    """
  expected = """
    5 people, 5 tasks, 2 independent groups
    Valid draws: 4

    Person    Task      Draws  Odds      Chance
    Mary Ann  Cy            3   3/4      75.00%
    Mary Ann  Ed            1   1/4      25.00%
    Bob       Di            4   1/1      forced
    Bob       Ed            0   0/1  impossible
    Cy        Mary Ann      2   1/2      50.00%
    Cy        Ed            2   1/2      50.00%
    Di        Mary Ann      1   1/4      25.00%
    Di        Bob           2   1/2      50.00%
    Di        Ed            1   1/4      25.00%
    Ed        Mary Ann      1   1/4      25.00%
    Ed        Bob           2   1/2      50.00%
    Ed        Cy            1   1/4      25.00%

    """
  with_tool(() => {
    expect run_command("- --all", input: input) == CommandResult { stdout: expected }
  })
}

test "someone whom nobody may draw is still a task" with scenarios {
  input = """
    exchange
    people: Ann, Bob, Cy
    Ann never: Cy
    Bob never: Cy
    """
  expected = """
    3 people, 3 tasks
    Valid draws: 0

    Person  Task  Draws  Odds      Chance
    Ann     Cy        0     -  impossible
    Cy      Ann       0     -  impossible
    Cy      Bob       0     -  impossible

    """
  with_tool(() => {
    expect run_command("- Ann:Cy Cy", input: input) == CommandResult { stdout: expected }
  })
}

test "two dozen people in households are counted" with scenarios {
  input = """
    exchange
    household: Ann, Bob, Cy, Di
    household: Ed, Flo
    household: Gus, Hal, Ida
    household: Jo, Kit
    household: Lu, Max, Ned, Oli, Pam
    household: Quin, Ray
    household: Sam, Tess, Uma
    people: Vic, Wes, Zoe
    apart: Ann, Vic, Zoe
    # Last year
    Ann never: Hal
    Bob never: Ida
    Cy never: Jo
    Di never: Kit
    Ed never: Lu
    Flo never: Max
    Gus never: Ned
    Hal never: Oli
    Ida never: Pam
    Jo never: Quin
    Kit never: Ray
    Lu never: Sam
    Max never: Tess
    Ned never: Uma
    Oli never: Vic
    Pam never: Wes
    Quin never: Zoe
    Ray never: Ann
    Sam never: Bob
    Tess never: Cy
    Uma never: Di
    Vic never: Ed
    Wes never: Flo
    Zoe never: Gus
    """
  expected = """
    24 people, 24 tasks
    Valid draws: 5,185,101,935,332,065,768,677

    Person  Task                        Draws                                          Odds      Chance
    Ann     Lu    343,352,118,418,950,326,400  343352118418950326400/5185101935332065768677       6.62%
    Ann     Hal                             0                                           0/1  impossible
    Hal     Ann   299,167,887,790,397,132,545  299167887790397132545/5185101935332065768677       5.77%

    """
  with_tool(() => {
    expect run_command("- Ann:Lu Ann:Hal Hal:Ann", input: input)
      == CommandResult { stdout: expected }
  })
}

test "an exchange is answered as the plain list of its allowed pairs is" (sample: ExchangeSample) {
  lines = sample.lines()
  input = plain_exchange.text(lines)
  size = plain_exchange.participants(lines).size
  if size == 0 {
    expect answer(input, :all_pairs) fails Refusal { message: "nobody takes part in the exchange" }
    return
  }

  // The first lines can differ, since a plain list has no task for someone whom nobody may draw.
  output = answer(input, :all_pairs)
  expect output.starts_with("{size.with_noun("person", "people")}, {size} task")
  expect output.lines()[1..] == answer(plain_exchange.plain_text(lines), :all_pairs).lines()[1..]
}
