# draws

Counts exactly how many ways people can be matched one to one with their permitted tasks, such as
the valid draws of a gift exchange, and gives the exact odds of each pairing.

Build it with `stet release -o out/draws`.

## Using it
List each person's choices. `examples/office.txt` has:

    # Ann and Bob are a couple, and Flo is new and only knows Ed.
    Ann: Cy, Di, Ed
    Bob: Cy, Di, Flo
    Cy: Ann, Bob, Di, Ed, Flo
    Di: Ann, Bob, Cy, Ed
    Ed: Ann, Bob, Cy, Di, Flo
    Flo: Ed

Then ask about a pair, or about all of one person's choices:

    $ out/draws examples/office.txt Ann Flo:Ed
    6 people, 6 tasks, 2 independent groups
    Valid draws: 16

    Person  Task  Draws  Odds      Chance
    Ann     Cy        8   1/2      50.00%
    Ann     Di        8   1/2      50.00%
    Ann     Ed        0   0/1  impossible
    Flo     Ed       16   1/1      forced

With no pairs it prints just the total, and `--all` prints every allowed pair. A file named `-` is
standard input. The odds assume that every valid draw is as likely as any other, which isn't so if
people pull names from a hat one after another.

It exits with 0 for an answer, even of no draws, 1 for a list, a pair or a grid that it refuses, 2
for a wrong command line or a file that can't be read, and 3 if output was lost. If one of its own
checks fails, which would be a bug, it prints no answer and exits with 101.

## Every chance in one grid
`--grid` prints a row for each person and a column for each task, for a plain list or an exchange:

    $ out/draws examples/office.txt --grid
    6 people, 6 tasks, 2 independent groups
    Valid draws: 16

    Person  Ann  Bob   Cy   Di    Ed  Flo
    Ann       -    -  50%  50%    0%    -
    Bob       -    -  25%  25%     -  50%
    Cy      31%  31%    -  13%    0%  25%
    Di      44%  44%  13%    -    0%    -
    Ed      25%  25%  13%  13%     -  25%
    Flo       -    -    -    -  100%    -

| Cell | The pair is |
|-|-|
| `-` | not allowed |
| `0%` | allowed, but impossible |
| `<1%` | possible, with a chance that would round to 0% |
| `1%` to `99%` | that likely, to the nearest 1% with a tie going up |
| `>99%` | not forced, with a chance that would round to 100% |
| `100%` | forced |

Tasks that have a person's name come first, in the people's order, and any others follow as first
listed. With no tasks there's no grid, and one of over 100 people is refused. `--grid` can't be
given with `--all` or a pair. It does the same counting as `--all`.

## Describing an exchange
For a gift exchange, you can write just what you know. Begin the list with the word `exchange`, and
everyone may draw anyone but themselves, unless a line bars it. `examples/exchange.txt` gives the
same answers as the plain list above:

    # The same office, as its organizer knows it.
    exchange
    household: Ann, Bob
    people: Cy, Di, Ed, Flo
    Ann never: Flo
    Bob never: Ed
    Di never: Flo
    Flo only: Ed

The other lines come in any order and number.

| Line | Meaning |
|-|-|
| `people: Ann, Bob` | Introduces those people. |
| `household: Cy, Di, Ed` | Introduces those people, and none of them may draw another of them. |
| `apart: Ann, Cy` | None of these may draw another of them. It doesn't spread to their households or to other `apart` lines. |
| `Ann never: Bob, Di` | Ann may not draw them. They may still draw her. |
| `Bob only: Di, Ed` | Bob may draw nobody else. His `only` lines add up, and never lift another bar. |
| `away: Ed` | These people sit out. Other lines may still name them, but a request may not. |

Introduce each person once, and up to 1,000 in all. A name that's introduced twice, or nowhere, is
refused. So is one that begins with `#`, since a line such as `#3 never: Ann` is a comment.

**Check your commas.** In a plain list, or where people are introduced, a missing comma makes one
name of two. `Ann: Bob Cy` gives Ann one task called "Bob Cy", and `people: Bob Cy` is one person.

## How it counts
It splits the people into independent groups (`groups.stet`), bounds each group's count
(`matrix.stet`) and takes enough 42-bit primes to exceed that (`primes.stet`). It then evaluates
Ryser's alternating sum under those primes, on vectors and on all cores, in one of three ways
(`ryser.stet`):
- **Merging,** if each person may draw nearly anyone, or very few. The columns are taken a few at a
  time, and subsets whose terms will end the same way share one update (`merge.stet`).
- **Walking,** for other lists. The subsets are taken in Gray code order, with an offset on each row
  that makes nearly all the terms zero, and a sieve finds the rest (`walk.stet`).
- **Plainly,** for a group of up to eight (`small_walk.stet`).

A group may have 32 people. These are typical times for a whole run, on four cores with AVX-512, of
which starting the process takes 0.7 ms. `python3 bench/load.py out/draws` times the same lists.

| Each may draw | People | The total | Three pairs | `--all` | Memory for `--all` |
|-|-|-|-|-|-|
| all but their household and one other | 22 to 26 | 1.4 ms | 3.8 ms | 4 ms | 6 MB |
| | 32 | 4 ms | 22 ms | 24 ms | 19 MB |
| a scattered third to a half | 22 to 26 | 1.3 ms | 2.6 ms | 3 ms | 4 MB |
| | 28 | 3 ms | 10 ms | 13 ms | 5 MB |
| | 32 | 27 ms | 135 ms | 210 ms | 5 MB |

Asking about all of one person's choices takes about as long as `--all`, since checking their tasks'
counts takes everyone's.

The slowest lists are dense, but have too little structure to merge. At 32 people those take 0.1 s
for the total, and from 3 s to over 8 s for `--all`. A list that merges poorly can need over 250 MB
for `--all`, and more with more cores. Without AVX-512, a walk takes a little over twice as long.

## What's proved, checked and tested
`src/ways.stet` defines a count of draws. The proofs start from the list as it was read, and end at
the numbers that are handed to the report.

**Proved, if Ryser's sum gave the right remainders** (`ryser.sums_were_right`), which is only
tested:
- The whole list's total and each pair's count are exact (`tally.count`). That covers the product of
  the groups, the zero for a pair across groups, and the answer that there's no draw.
- The primes for a group's total, and those for its pairs, always have a product above the true
  count, whether they're chosen from the bound or from the total.
- One person's counts add up exactly to the total.
- A pair is called impossible just if its count is zero, and forced just if there's a draw and the
  pair is in all of them. The odds equal its count over the total. Any other chance is right to the
  nearest 0.01%, and is never rounded to 0% or 100%.
- The grid has one row for each person and one column for each task, and each cell is right for its
  own person and task (`Grid.is_exact`). It's `-` just if that pair isn't allowed, and otherwise
  `0%` just if it's impossible and `100%` just if it's forced. Any other chance is the exact one to
  the nearest 1%, with a tie going up, or is marked as one that would round to either end. The
  columns' order, the limit of 100, and writing the cells out beside their names are only tested.

**Proved outright:**
- Given an exchange's rules as they were read, a pair is allowed exactly when it's two different
  people who take part and no rule bars it, whatever the order of the rules (`exchange.stet`).
  Turning its lines into those rules, and putting the names back on the answer, is only tested.
- An exchange is never answered if one of its lines, as they were read, names someone whom no line
  introduces. Deciding when two names are the same, and refusing one that begins with `#`, is only
  tested.
- A group's bound is never below its true number of draws, and its total is summed under primes
  whose product exceeds the bound.
- The limits on runs, chunks, digits and primes keep the largest sums and products that they allow
  in the range where floats are exact (the lemmas named `…_stay_exact`). That's arithmetic on the
  code's constants. That the loops keep to those limits is only tested.
- A list of up to 32 people is never refused for the size of a group. A longer one is refused for
  that only if one of the groups that were found has over 32.

**Checked as it runs,** which stops rather than print a wrong answer. The proofs above rest on the
first three, and each has a claim that fails if it's left out. It's only tested that they never stop
a good run, and that the check of the tasks' counts compares the right numbers.
- The groups have each person and task once, and can be put in an order in which nobody may take a
  later group's task.
- If there's said to be no draw, some people have too few choices between them.
- A reduced fraction equals the pair's count in its group over the group's total.
- For each pair that's asked about inside a group, its person's counts add up exactly to the group's
  total, and its task's counts are checked too. Usually everyone's pairs are counted, and every
  task's must add up. If a walk is asked for only a few pairs, it's instead counted again from the
  tasks' side, under a spare prime. That has to confirm the total, each of those pairs' counts, and
  the sum of each of their tasks'.
- The total of a group that has no pair asked about is confirmed under the spare prime. That catches
  floats that lose a bit, but can miss a slip that's the same under every prime, such as a term that
  the sieve drops. It isn't a second count for a group of up to eight, whose one exact sum serves
  for every prime.

**Only tested:** that Ryser's sum gives the right remainders in each of the three ways, which for
merging and walking includes the floats' rounding; that the groups are the smallest; that fractions
are in their lowest terms; reading the list and the requests; and writing the numbers out as text.
The tests compare these with plain counts on random lists of up to 12 people, or 24 if the tasks are
of a few kinds. They also compare merging with walking, and the floats with integers on the worst
values that their limits allow. The scripts in `test/` compare the built program with known counts
for groups of up to 32 people, both merged and walked.

It's also only tested that an exchange is answered as the plain list of its allowed pairs is, on
random exchanges of up to nine people and on one of 1,000.
