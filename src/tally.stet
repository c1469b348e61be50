// Counts the draws of a whole list, a group at a time.
import big { Integer, Nat }
import ./groups { Choices, Group }
import ./matrix { Count }
import ./permanent

pub data Pair { person: Size, task: Size }

pub data Tally {
  total: Nat,
  group_sizes: List<Size>,  // There are no groups if there's no draw.
  pair_counts: List<Nat>,   // For each pair that was asked about, the draws that have it.
}

pub data GroupTooLarge { people: List<Size> }

// Counts all the valid draws, and those that have each of the pairs.
pub fn count(choices: Choices, pairs: [Pair]) -> Tally {
  var pair_counts = List.filled(pairs.size, Nat.zero())
  all_groups = groups.split(choices)
    else return Tally { total: Nat.zero(), group_sizes: [], pair_counts }

  for group in all_groups {
    if group.people.size > matrix.max_size { fail GroupTooLarge { people: group.people.sorted() } }
  }

  inside_groups = pairs_by_group(all_groups, choices, pairs)
  group_counts = List.filled_by(all_groups.size, number => {
    group = all_groups[number]
    permanent.count(
      group.matrix(choices),
      if inside_groups.has(number) { group.people.size } else { 0 },
    )
  })

  var total = Nat.from_u64(1)
  for counts in group_counts { total = total.mul(to_nat(counts.total)) }

  // A pair whose person and task are in different groups is in no draw, and keeps its zero.
  for number, inside in inside_groups {
    counts = group_counts[number]
    elsewhere = total.div_rem(to_nat(counts.total)) else panic("each group has a draw")
    for pair in inside {
      pair_counts[pair.index] = elsewhere.quotient.mul(to_nat(counts.pairs[pair.row][pair.column]))
    }
  }

  Tally { total, group_sizes: all_groups.map(group => group.people.size), pair_counts }
}

// Where a pair is in the list of those that were asked about, and in its group's matrix.
type PlacedPair { index: Size, row: Size, column: Size }

// Returns the pairs that are inside each group, for just the groups that have any.
fn pairs_by_group(
  all_groups: [Group],
  choices: Choices,
  pairs: [Pair],
) -> Map<Size, List<PlacedPair>> {
  var places = List.filled(choices.tasks_of.size, (0, 0))
  for number, group in all_groups {
    for row, person in group.people { places[person] = (number, row) }
  }

  var found = Map<Size, List<PlacedPair>>()
  for index, pair in pairs {
    (number, row) = places[pair.person]
    if all_groups[number].tasks.find(pair.task) is some(column) {
      found.get_or_insert(number, []).push(PlacedPair { index, row, column })
    }
  }

  found
}

fn to_nat(count: Count) -> Nat { Integer.from_i128(count).magnitude }
