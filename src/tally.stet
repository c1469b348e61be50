// Counts the draws of a whole list, a group at a time.
import big { Integer, Nat }
import ./groups { Choices, Groups }
import ./matrix { Count, Pair }
import ./permanent

// A pair is in `count` of its person's group's draws. The other groups don't change its odds.
pub data Share { group: Size, count: Count }

pub data GroupTally {
  size: Size,
  total: Count,
  elsewhere: Nat?,  // The other groups' draws, if any pair inside this one was asked about.
}

pub data Tally {
  total: Nat,
  groups: List<GroupTally>,  // There are no groups if there's no draw.
  shares: List<Share?>,      // For each pair that was asked about, unless it's in no group.
}

// The number of all the draws that have this share's pair.
pub fn Tally.draws_with(self, share: Share?) -> Nat {
  inside = share else return Nat.zero()
  elsewhere = @groups[inside.group].elsewhere else panic("its group was asked about")
  elsewhere.mul(to_nat(inside.count))
}

pub data GroupTooLarge { people: List<Size> }

// Counts all the valid draws, and those that have each of the pairs.
pub fn count(choices: Choices, pairs: [Pair]) -> Tally {
  var shares = List<Share?>.filled(pairs.size, none)
  all_groups = groups.split(choices) else return Tally { total: Nat.zero(), groups: [], shares }

  for place in all_groups.people.places {
    members = all_groups.people.parts[place.part]
    if members.size > matrix.max_size { fail GroupTooLarge { people: members.sorted() } }
  }

  inside_groups = pairs_by_group(all_groups, pairs)
  group_counts = List.filled_by(all_groups.size(), number => {
    asked = inside_groups.get(number)?.pairs else []
    permanent.count(all_groups.matrix(choices, number), asked)
  })

  var total = Nat.from_u64(1)
  for counts in group_counts { total = total.mul(to_nat(counts.total)) }

  var tallies = List.filled_by(all_groups.size(), number => {
    GroupTally {
      size: all_groups.people.parts[number].size,
      total: group_counts[number].total,
      elsewhere: none,
    }
  })

  // A pair whose person and task are in different groups is in no draw, and gets no share.
  for group, inside in inside_groups {
    counts = group_counts[group]
    tallies[group].elsewhere = total.div_rem(to_nat(counts.total))?.quotient
    for k, index in inside.indexes { shares[index] = Share { group, count: counts.pairs[k] } }
  }

  Tally { total, groups: tallies, shares }
}

// What's asked of one group: some pairs of its matrix, and where each is among all that were asked
// about.
type Questions { pairs: List<Pair> = [], indexes: List<Size> = [] }

// Returns the pairs that are inside each group, for just the groups that have any.
fn pairs_by_group(all_groups: Groups, pairs: [Pair]) -> Map<Size, Questions> {
  var found = Map<Size, Questions>()
  for index, pair in pairs {
    (row, column) = (all_groups.people.places[pair.person], all_groups.tasks.places[pair.task])
    if row.part == column.part {
      edit inside = found.get_or_insert(row.part, Questions {})
      inside.pairs.push(Pair { person: row.index, task: column.index })
      inside.indexes.push(index)
    }
  }

  found
}

fn to_nat(count: Count) -> Nat { Integer.from_i128(count).magnitude }
