# draws

Counts exactly how many ways people can be matched one to one with their permitted tasks, such as
the valid draws of a gift exchange, and gives the exact odds of each pairing.

Build it with `stet release -o out/draws`.

## Using it
List each person's choices. `examples/office.txt` has:

    # Ann and Bob are a couple, and Flo is new and only knows Ed.
    Ann: Cy, Di, Ed
    Bob: Cy, Di, Flo
    Cy: Ann, Bob, Di, Ed, Flo
    Di: Ann, Bob, Cy, Ed
    Ed: Ann, Bob, Cy, Di, Flo
    Flo: Ed

Then ask about a pair, or about all of one person's choices:

    $ out/draws examples/office.txt Ann Flo:Ed
    6 people, 6 tasks, 2 independent groups
    Valid draws: 16

    Person  Task  Draws  Odds      Chance
    Ann     Cy        8   1/2      50.00%
    Ann     Di        8   1/2      50.00%
    Ann     Ed        0   0/1  impossible
    Flo     Ed       16   1/1      forced

With no pairs it prints just the total, and `--all` prints every allowed pair. A file named `-` is
standard input. The odds assume that every valid draw is as likely as any other, which isn't so if
people pull names from a hat one after another.

It exits with 0 for an answer, even of no draws, 1 for a list or a pair that it refuses, 2 for a
wrong command line or a file that can't be read, and 3 if output was lost.

## How it counts
It splits the people into independent groups (`groups.stet`), bounds each group's count
(`matrix.stet`) and takes enough 42-bit primes to exceed that (`primes.stet`). It then evaluates
Ryser's alternating sum under those primes, on vectors and on all cores, in one of three ways
(`ryser.stet`):
- **Merging,** if each person may draw nearly anyone, or very few. The columns are taken a few at a
  time, and subsets whose terms will end the same way share one update (`merge.stet`).
- **Walking,** for other lists. The subsets are taken in Gray code order, with an offset on each row
  that makes nearly all the terms zero, and a sieve finds the rest (`walk.stet`).
- **Plainly,** for a group of up to eight (`small_walk.stet`).

A group may have 32 people. These are typical times for a whole run, on four cores with AVX-512, of
which starting the process takes 0.7 ms. `python3 bench/load.py out/draws` times the same lists.

| Each may draw | People | The total | Three pairs | `--all` | Memory for `--all` |
|-|-|-|-|-|-|
| all but their household and one other | 22 to 26 | 1.4 ms | 2.5 ms | 4 ms | 6 MB |
| | 32 | 4 ms | 11 ms | 24 ms | 19 MB |
| a scattered third to a half | 22 to 26 | 1.3 ms | 1.9 ms | 3 ms | 4 MB |
| | 28 | 3 ms | 6 ms | 13 ms | 5 MB |
| | 32 | 27 ms | 75 ms | 210 ms | 5 MB |

The slowest lists are dense, but have too little structure to merge. At 32 people those take 0.1 s
for the total and over 3 s for `--all`. A list that merges poorly can need over 50 MB, and more with
more cores. Without AVX-512, a walk takes a little over twice as long.

## What's proved, checked and tested
**Proved:**
- A group's bound is never below its true number of draws.
- The product of the primes that are chosen for a bound always exceeds it.
- A number below that product is rebuilt exactly from its remainders. So if Ryser's sum gives the
  right remainders, a group's total and each of its pairs' counts are exact.
- Given a pair's count in its group and the group's total, the pair is classed as impossible just if
  its count is zero, and as forced just if there's a draw and the pair is in all of them. Any other
  chance is right to the nearest 0.01%, and is never rounded to 0% or 100%.

**Checked as it runs,** which stops rather than print a wrong answer:
- For each pair that's asked about, its person's counts within their group add up to the group's
  total, and so do its task's.
- A group's total that has no pairs to add up to it is confirmed under a spare prime.
- A reduced fraction equals the pair's count in its group over the group's total.

**Only tested:** that Ryser's sum gives the right remainders in each of the three ways, which for
merging and walking rests on their floating-point arithmetic being exact; the split into groups, and
multiplying their counts together; reading the list; and the printed text. The tests compare these
with a plain count by subsets on random lists, merging with walking, and the built program with
known counts for groups of up to 32 people (the scripts in `test/`).
