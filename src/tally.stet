// Counts the draws of a whole list, a group at a time.
import big { Nat }
import ./groups { Choices, Groups }
import ./matrix { Count, Pair }
import ./odds { Finding }
import ./permanent { Counts }
import ./ryser
import ./ways

// Every number that's printed.
pub data Tally {
  total: Nat,
  group_count: Size,        // There are no groups if there's no draw.
  findings: List<Finding>,  // For each pair that was asked about.
}

pub spec fn Tally.is_exact(self, choices: Choices, pairs: [Pair]) -> Bool {
  @total.value() == choices.draws() and @findings.size == pairs.size and every k, pair in pairs {
    @findings[k].is_exact(choices.draws_with(pair.person, pair.task), choices.draws())
  }
}

pub data GroupTooLarge { people: List<Size> }

// Counts all the valid draws, and those that have each of the pairs.
pub fn count(choices: Choices, pairs: [Pair]) -> Tally {
  require every pair in pairs {
    pair.person < choices.tasks_of.size and pair.task < choices.task_count
  }

  claim if succeeds and ryser.sums_were_right() { result.is_exact(choices, pairs) }

  // The limit is spelled out, so that lowering `matrix.max_size` would break these.
  claim if choices.tasks_of.size <= 32 { succeeds }
  claim if fails {
    last groups.split(choices) returned some(found)
      and found.people.parts.any(members => members.size > 32)
  }

  all_groups = groups.split(choices) else {
    prove every pair in pairs { choices.draws_with(pair.person, pair.task) == 0 } by {
      groups.the_total_bounds_a_pair(choices, pair.person, pair.task)
    }

    return Tally {
      total: Nat.zero(),
      group_count: 0,
      findings: List.filled(pairs.size, Finding.without_draws()),
    }
  }

  refuse_large_groups(all_groups)
  proof groups.the_groups_multiply(all_groups, choices)
  questions = share_out(all_groups, pairs)
  counts = count_groups(choices, all_groups, questions.by_group)
  total = multiply(choices, all_groups, counts)
  if total.is_zero() { panic("there's a draw") }

  findings = find_each(choices, all_groups, pairs, questions, counts, total)
  Tally { total, group_count: all_groups.size(), findings }
}

// If all of a person's choices are asked about in a row, their counts add up to the total.
pub proof fn a_persons_counts_add_up(
  tally: Tally,
  choices: Choices,
  pairs: [Pair],
  person: Size,
  first: Size,
) {
  require tally.is_exact(choices, pairs), person < choices.tasks_of.size

  spec tasks = choices.tasks_of[person]

  require ways.has_no_repeats(tasks), first + tasks.size <= pairs.size
  require every k, task in tasks { pairs[first + k] == Pair { person, task } }

  claim tally.findings[first..first + tasks.size].sum(finding => finding.draws.value())
    == tally.total.value()

  groups.the_choices_add_up(choices, person)
}

// The refusal names the group of the first person who's in one that's too large.
fn refuse_large_groups(all_groups: Groups) {
  claim if all_groups.people.places.size <= matrix.max_size { succeeds }
  claim if fails {
    all_groups.people.parts.any(members => members.size > matrix.max_size)
  }

  for place in all_groups.people.places {
    members = all_groups.people.parts[place.part]
    proof pigeonhole_in_range(members, person => person, 0, all_groups.people.places.size)
    if members.size > matrix.max_size { fail GroupTooLarge { people: members.sorted() } }
  }
}

// The pairs that are wanted from each group's matrix, and where each pair that was asked about is
// among its group's, unless it's in none.
type Questions { by_group: List<List<Pair>>, indexes: List<Size?> }

spec fn Questions.has_pair(self, all_groups: Groups, pair: Pair, index: Size?) -> Bool {
  row = all_groups.people.places.get(pair.person) else return false
  column = all_groups.tasks.places.get(pair.task) else return false
  at = index else return row.part != column.part
  row.part == column.part
    and row.part < @by_group.size
    and @by_group[row.part].get(at) == Pair { person: row.index, task: column.index }
}

fn share_out(all_groups: Groups, pairs: [Pair]) -> Questions {
  claim result.by_group.size == all_groups.size() and result.indexes.size == pairs.size
  claim every k, pair in pairs { result.has_pair(all_groups, pair, result.indexes[k]) }

  var questions = Questions { by_group: List.filled(all_groups.size(), []), indexes: [] }
  for pair in pairs {
    (row, column) = (all_groups.people.places[pair.person], all_groups.tasks.places[pair.task])
    if row.part == column.part {
      questions.indexes.push(questions.by_group[row.part].size)
      questions.by_group[row.part].push(Pair { person: row.index, task: column.index })
    } else {
      questions.indexes.push(none)
    }
  }

  questions
}

spec fn is_group_exact(
  choices: Choices,
  all_groups: Groups,
  group: Int,
  wanted: [Pair],
  counts: Counts,
) -> Bool {
  counts.total == all_groups.draws_in(choices, group)
    and counts.pairs.size == wanted.size
    and every k, pair in wanted {
      all_groups.people.parts.get(group)?.get(pair.person) is some(person)
        and all_groups.tasks.parts.get(group)?.get(pair.task) is some(task)
        and counts.pairs[k] == all_groups.draws_in_with(choices, group, person, task)
    }
}

fn count_group(choices: Choices, all_groups: Groups, group: Size, wanted: [Pair]) -> Counts {
  proved require all_groups.are_independent(choices)
  claim if ryser.sums_were_right() { is_group_exact(choices, all_groups, group, wanted, result) }

  permanent.count(all_groups.matrix(choices, group), wanted)
}

fn count_groups(choices: Choices, all_groups: Groups, wanted: [List<Pair>]) -> List<Counts> {
  proved require all_groups.are_independent(choices)
  claim result.size == wanted.size
  claim if ryser.sums_were_right() {
    every group, counts in result {
      is_group_exact(choices, all_groups, group, wanted[group], counts)
    }
  }

  var found = List<Counts>()
  for group, pairs in wanted { found.push(count_group(choices, all_groups, group, pairs)) }
  found
}

fn multiply(choices: Choices, all_groups: Groups, counts: [Counts]) -> Nat {
  spec are_exact = every group, inside in counts {
    inside.total == all_groups.draws_in(choices, group)
  }

  claim if are_exact {
    result.value() == all_groups.draws_of_first(choices, counts.size)
  }

  var product = Nat.from_u64(1)
  for inside in counts { product = product.mul(odds.to_nat(inside.total)) }
  product
}

fn find_each(
  choices: Choices,
  all_groups: Groups,
  pairs: [Pair],
  questions: Questions,
  counts: [Counts],
  total: Nat,
) -> List<Finding> {
  proved require all_groups.are_independent(choices), total.value() > 0
  proved require questions.indexes.size == pairs.size, questions.by_group.size == counts.size
  proved require every k, pair in pairs {
    questions.has_pair(all_groups, pair, questions.indexes[k])
  }

  spec are_exact = total.value() == choices.draws() and every group, inside in counts {
    is_group_exact(choices, all_groups, group, questions.by_group[group], inside)
  }

  claim result.size == pairs.size
  claim if are_exact {
    every k, pair in pairs {
      result[k].is_exact(choices.draws_with(pair.person, pair.task), choices.draws())
    }
  }

  // The other groups' draws, for each group that was asked about.
  elsewhere = counts.map(inside => if inside.pairs.is_empty() {
    none
  } else {
    total.div_rem(odds.to_nat(inside.total))?.quotient
  })

  var findings = List<Finding>()
  for done, pair in pairs {
    invariant findings.size == done
    invariant if are_exact {
      every k in 0..done {
        findings[k].is_exact(choices.draws_with(pairs[k].person, pairs[k].task), choices.draws())
      }
    }

    prove questions.has_pair(all_groups, pair, questions.indexes[done])
    proof groups.a_pair_depends_on_its_group(all_groups, choices, pair.person, pair.task)
    group = all_groups.people.places[pair.person].part
    finding = match questions.indexes[done] {
      some(index) => Finding.of(
        counts[group].pairs[index],
        counts[group].total,
        elsewhere[group] else panic("its group was asked about"),
      )
      none => Finding.of(0, 1, total)  // Its person and task are in different groups.
    }

    prove if are_exact {
      finding.is_exact(choices.draws_with(pair.person, pair.task), choices.draws())
    }

    findings.push(finding)
  }

  findings
}
