fn choices_of(size: Size, rules: List<Rule>) -> List<List<Size>> {
  Exchange { size, rules }.choices().tasks_of
}

test "everyone may draw anyone but themselves" {
  expect choices_of(3, []) == [[1, 2], [0, 2], [0, 1]]
  expect choices_of(1, []) == [[]]
}

test "being apart goes both ways, and doesn't spread" {
  expect choices_of(3, [:apart([0, 1]), :apart([1, 2, 2])]) == [[2], [], [0]]
}

test "`never` goes one way" {
  expect choices_of(3, [:never_draws(0, [1, 1])]) == [[2], [0, 2], [0, 1]]
}

test "`only` lines add up, and lift no bar" {
  expect choices_of(4, [:only_draws(0, [3, 0]), :only_draws(0, [1, 3])])[0] == [1, 3]

  bar: Rule = each(:apart([1, 0]), :never_draws(0, [1]))
  expect choices_of(4, [bar, :only_draws(0, [1, 2])])[0] == [2]
  expect choices_of(4, [:only_draws(0, [1, 2]), bar])[0] == [2]
}

test "those who are away neither draw nor are drawn" {
  exchange = Exchange { size: 4, rules: [:away([1]), :apart([1, 2, 3]), :away([1, 1])] }
  expect exchange.participants() == [0, 2, 3]
  expect exchange.choices() == Choices { task_count: 3, tasks_of: [[1, 2], [0], [0]] }
}

test "someone whose `only` names are all away has no choices" {
  expect choices_of(3, [:only_draws(0, [2]), :away([2])]) == [[], [0]]
}
