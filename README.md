# draws

Counts exactly how many ways people can be matched one to one with their permitted tasks, such as
the valid draws of a gift exchange, and gives the exact odds of each pairing.

Build it with `stet release -o out/draws`.

## Using it
List each person's choices. `examples/office.txt` has:

    # Ann and Bob are a couple, and Flo is new and only knows Ed.
    Ann: Cy, Di, Ed
    Bob: Cy, Di, Flo
    Cy: Ann, Bob, Di, Ed, Flo
    Di: Ann, Bob, Cy, Ed
    Ed: Ann, Bob, Cy, Di, Flo
    Flo: Ed

Then ask about a pair, or about all of one person's choices:

    $ out/draws examples/office.txt Ann Flo:Ed
    6 people, 6 tasks, 2 independent groups
    Valid draws: 16

    Person  Task  Draws  Odds      Chance
    Ann     Cy        8   1/2      50.00%
    Ann     Di        8   1/2      50.00%
    Ann     Ed        0   0/1  impossible
    Flo     Ed       16   1/1      forced

With no pairs it prints just the total, and `--all` prints every allowed pair. A file named `-` is
standard input. The odds assume that every valid draw is as likely as any other, which isn't so if
people pull names from a hat one after another.

It exits with 0 for an answer, even of no draws, 1 for a list or a pair that it refuses, 2 for a
wrong command line or a file that can't be read, and 3 if output was lost.

## How it counts
It splits the people into independent groups (`groups.stet`), bounds each group's count
(`matrix.stet`) and takes enough 40-bit primes to exceed that (`primes.stet`). Under each prime it
evaluates Ryser's alternating sum in Gray code order, on vectors and on all cores (`ryser.stet`).
One more pass gives every pair's count at once (`ryser_pairs.stet`).

The time doubles with each person in a group, and a group may have 32. On four cores with AVX-512:

| People in a group | The total | Every pair too |
|-|-|-|
| 24 | 0.01 s | 0.05 s |
| 28 | 0.3 s | 1.5 s |
| 32 | 4 s | 25 s |

## What's proved, checked and tested
**Proved:**
- A group's bound is never below its true number of draws.
- The product of the primes that are chosen for a bound always exceeds it.
- A number below that product is rebuilt exactly from its remainders. So if the remainders of a
  group's total are right, the total is right.
- Given a pair's count and the total, the pair is classed as impossible just if its count is zero,
  and as forced just if there's a draw and the pair is in all of them. Any other chance is right to
  the nearest 0.01%, and is never rounded to 0% or 100%.

**Checked on every run that counts pairs,** which stops rather than print a wrong answer:
- Within a group, each person's counts add up exactly to the group's total, and so do each task's.
- A reduced fraction equals the pair's count over the total.

**Only tested:** that Ryser's sum gives the right remainders, which rests on its floating-point
arithmetic being exact; the split into groups, and multiplying their counts together; reading the
list; and the printed text. The tests compare these with a plain count by subsets on random lists,
and with known counts for groups of up to 26 people (`test/large.sh`) and of 32 (`slow/largest.sh`).
