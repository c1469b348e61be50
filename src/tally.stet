// Counts the draws of a whole list, a group at a time.
import big { Integer, Nat }
import ./groups { Choices, Group }
import ./matrix { Count }
import ./permanent

pub data Pair { person: Size, task: Size }

pub data Tally {
  total: Nat,
  group_sizes: List<Size>,  // There are no groups if there's no draw.
  pair_counts: List<Nat>,   // For each pair that was asked about, the draws that have it.
}

pub data GroupTooLarge { people: List<Size> }

// Counts all the valid draws, and those that have each of the pairs.
pub fn count(choices: Choices, pairs: [Pair]) -> Tally {
  var pair_counts = List.filled(pairs.size, Nat.zero())
  all_groups = groups.split(choices)
    else return Tally { total: Nat.zero(), group_sizes: [], pair_counts }

  for group in all_groups {
    if group.people.size > matrix.max_size { fail GroupTooLarge { people: group.people.sorted() } }
  }

  inside_groups = pairs_by_group(all_groups, choices, pairs)
  group_counts = List.filled_by(all_groups.size, number => {
    asked = inside_groups.get(number)?.rows else []
    permanent.count(all_groups[number].matrix(choices), asked)
  })

  var total = Nat.from_u64(1)
  for counts in group_counts { total = total.mul(to_nat(counts.total)) }

  // A pair whose person and task are in different groups is in no draw, and keeps its zero.
  for number, inside in inside_groups {
    counts = group_counts[number]
    elsewhere = total.div_rem(to_nat(counts.total)) else panic("each group has a draw")
    for pair in inside.pairs {
      pair_counts[pair.index] =
        elsewhere.quotient.mul(to_nat(counts.pairs[pair.asked][pair.column]))
    }
  }

  Tally { total, group_sizes: all_groups.map(group => group.people.size), pair_counts }
}

// What's asked of one group: some rows of its matrix, and the pairs that are wanted from them.
type Questions { rows: List<Size> = [], pairs: List<PlacedPair> = [] }

// Where a pair is among all that were asked about, where its row is among the group's asked rows,
// and its column.
type PlacedPair { index: Size, asked: Size, column: Size }

// Returns the pairs that are inside each group, for just the groups that have any.
fn pairs_by_group(all_groups: [Group], choices: Choices, pairs: [Pair]) -> Map<Size, Questions> {
  var places = List.filled(choices.tasks_of.size, (0, 0))
  for number, group in all_groups {
    for row, person in group.people { places[person] = (number, row) }
  }

  var found = Map<Size, Questions>()
  for index, pair in pairs {
    (number, row) = places[pair.person]
    if all_groups[number].tasks.find(pair.task) is some(column) {
      edit inside = found.get_or_insert(number, Questions {})
      asked = inside.rows.find(row) else inside.rows.size
      if asked == inside.rows.size { inside.rows.push(row) }
      inside.pairs.push(PlacedPair { index, asked, column })
    }
  }

  found
}

fn to_nat(count: Count) -> Nat { Integer.from_i128(count).magnitude }
