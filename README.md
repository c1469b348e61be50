# draws

`draws` is a command for the organizer of a gift exchange. You tell it who takes part and who may
not draw whom. It tells you exactly how many valid draws there are and how likely each pairing is,
and it points out the pairings that are forced or impossible. It doesn't make the draw for you.

It can also count any other way of matching people one to one with their permitted tasks.

## Counting an exchange
Build the program from this folder, with `stet release -o out/draws`. That proves and tests it too,
so the first build takes a few minutes.

Describe your exchange in a text file that begins with the word `exchange`. Everyone may draw anyone
but themselves, unless a line bars it. This is `examples/exchange.txt`:

    # Ann and Bob are a couple, and Flo is new and only knows Ed.
    exchange
    household: Ann, Bob
    people: Cy, Di, Ed, Flo
    Ann never: Flo
    Bob never: Ed
    Di never: Flo
    Flo only: Ed

Then ask for every chance in one grid:

    $ out/draws examples/exchange.txt --grid
    6 people, 6 tasks, 2 independent groups
    Valid draws: 16

    Person  Ann  Bob   Cy   Di    Ed  Flo
    Ann       -    -  50%  50%    0%    -
    Bob       -    -  25%  25%     -  50%
    Cy      31%  31%    -  13%    0%  25%
    Di      44%  44%  13%    -    0%    -
    Ed      25%  25%  13%  13%     -  25%
    Flo       -    -    -    -  100%    -

This exchange has 16 valid draws. Each row is someone who draws, and each column is someone who's
drawn, whom the program calls a *task*. Flo always draws Ed, so nobody else can. She's an
*independent group* of one, and the other five are the second group.

The chances assume that every valid draw is as likely as any other, which isn't so if people pull
names from a hat one after another.

### The lines of an exchange
After the word `exchange`, these lines may come in any order and number.

| Line | Meaning |
|-|-|
| `people: Ann, Bob` | Introduces those people. |
| `household: Cy, Di, Ed` | Introduces those people, and none of them may draw another of them. |
| `apart: Ann, Cy` | None of these may draw another of them. It doesn't spread to their households or to other `apart` lines. |
| `Ann never: Bob, Di` | Ann may not draw them. They may still draw her. |
| `Bob only: Di, Ed` | Bob may draw nobody else. His `only` lines add up, and never lift another bar. |
| `away: Ed` | These people sit out. Other lines may still name them, but a request may not. |

Introduce each person once, and up to 1,000 in all. A name that's introduced twice, or nowhere, is
refused. So is one that begins with `#`, since a line such as `#3 never: Ann` is a comment.

### Reading the grid
| Cell | The pair is |
|-|-|
| `-` | not allowed |
| `0%` | allowed, but impossible |
| `<1%` | possible, with a chance that would round to 0% |
| `1%` to `99%` | that likely, to the nearest 1% with a tie going up |
| `>99%` | not forced, with a chance that would round to 100% |
| `100%` | forced |

A grid of over 100 people is refused. `--grid` does the same counting as `--all`, and can't be given
with that or with a pair.

### Exact odds
For exact counts and odds, ask about a pair, or about all of one person's choices:

    $ out/draws examples/exchange.txt Ann Flo:Ed
    6 people, 6 tasks, 2 independent groups
    Valid draws: 16

    Person  Task  Draws  Odds      Chance
    Ann     Cy        8   1/2      50.00%
    Ann     Di        8   1/2      50.00%
    Ann     Ed        0   0/1  impossible
    Flo     Ed       16   1/1      forced

With no pairs it prints just the total, and `--all` prints every allowed pair.

## Counting a plain list
If the tasks aren't people, or each person has few choices, you can list each person's choices
instead. This is `examples/office.txt`, which gives the same answers as the exchange above:

    # The office in exchange.txt, with each allowed pair written out.
    Ann: Cy, Di, Ed
    Bob: Cy, Di, Flo
    Cy: Ann, Bob, Di, Ed, Flo
    Di: Ann, Bob, Cy, Ed
    Ed: Ann, Bob, Cy, Di, Flo
    Flo: Ed

You can ask the same questions of it. In its grid, tasks that have a person's name come first, in
the people's order, and any others follow as first listed. With no tasks there's no grid.

## Input and exit codes
A file named `-` is standard input.

The program exits with 0 for an answer, even of no draws, 1 for a list, a pair or a grid that it
refuses, 2 for a wrong command line or a file that can't be read, and 3 if output was lost. If one
of its own checks fails, which would be a bug, it prints no answer and exits with 101.

## Names, and slips that are refused
In lists and in requests, two names are the same if they differ only in case, invisible characters,
the kind or number of spaces around their words, how an accent was typed, or which of `'`, `‘` and
`’` they have. Case follows Unicode's default rules, so `Weiß` and `Weiss` are one name, and `Işık`
and `IŞIK` are two. An exchange's words, such as `people` and `never`, are compared in the same way,
and an invisible character anywhere else makes no difference either.

Blank lines are ignored. So is a comment, which is any line that begins with `#`, even if a digit
follows.

A name is printed as it was first spelled, but as if U+202A to U+202E and U+2066 to U+2069 hadn't
been typed. Pasted names often come wrapped in those invisible characters.

These slips are refused with the line's number. Of the lines that can't be read, the first is named.
- **An exchange's line in a plain list.** What comes before a plain list's colon can't be
  `exchange`, `people`, `household`, `apart` or `away`, or a name followed by `never` or `only`.
  An exchange begins with the word `exchange` alone on a line. Tasks, and people in an exchange, may
  have such names, and anyone may be called just `Never` or `Only`.
- **A comment at the end of a line.** A comment needs its own line, so no word in a name may begin
  with `#`, unless a digit from 0 to 9 comes straight after it. `Flat #2` and `C#` are names. So a
  comment such as `#2 maybe` at the end of a line is still read as part of a name.
- **Another separator.** Separate names with `,`. A name can't hold `，` (U+FF0C), `、` (U+3001),
  `،` (U+060C), `;` or `；` (U+FF1B), or have a tab between its words. Tabs around a name, or before
  an exchange's `never` or `only`, are fine.

**Check your commas.** In a plain list, or where people are introduced, a missing comma makes one
name of two. `Ann: Bob Cy` gives Ann one task called "Bob Cy", and `people: Bob Cy` is one person.

## How it counts
It splits the people into independent groups (`groups.stet`), bounds each group's count
(`matrix.stet`) and takes enough 42-bit primes to exceed that (`primes.stet`). It then evaluates
Ryser's alternating sum under those primes, on vectors and on all cores, in one of three ways
(`ryser.stet`):
- **Merging,** if each person may draw nearly anyone, or very few. The columns are taken a few at a
  time, and subsets whose terms will end the same way share one update (`merge.stet`).
- **Walking,** for other lists. The subsets are taken in Gray code order, with an offset on each row
  that makes nearly all the terms zero, and a sieve finds the rest (`walk.stet`).
- **Plainly,** for a group of up to eight (`small_walk.stet`).

A group may have up to 32 people, and a larger one is refused. In most exchanges, everyone is in one
group. These are typical times for a whole run, on four cores with AVX-512, of which starting the
process takes 0.7 ms. `python3 bench/load.py out/draws` times the same lists.

| Each may draw | People | The total | Three pairs | `--all` | Memory for `--all` |
|-|-|-|-|-|-|
| all but their household and one other | 22 to 26 | 1.4 ms | 3.8 ms | 4 ms | 6 MB |
| | 32 | 4 ms | 22 ms | 24 ms | 19 MB |
| a scattered third to a half | 22 to 26 | 1.3 ms | 2.6 ms | 3 ms | 4 MB |
| | 28 | 3 ms | 10 ms | 13 ms | 5 MB |
| | 32 | 27 ms | 135 ms | 210 ms | 5 MB |

Asking about all of one person's choices takes about as long as `--all`, since checking their tasks'
counts takes everyone's.

The slowest lists are dense, but have too little structure to merge. An ordinary exchange of 32
people with a few years' draws barred can be one of them. With three years' barred, `--grid` took
0.6 s for one such exchange and 7.8 s for another, but about 0.1 s or less at 28 people. The slowest
`--all` that has been measured for a group of 32 took 19 s, though its total alone took 0.1 s.
Without AVX-512, a walk takes a little over twice as long.

A list that merges poorly needs the most memory. The most that has been measured for `--all` is
315 MB, and more cores would need more.

## What's proved, checked and tested
The proofs start from the list as it was read, and end at the numbers that are to be printed.
`src/ways.stet` defines what they mean by a count of draws. These jobs are **only tested**, so every
rule below depends on tests for them:
- **Reading** the list and the requests. That includes turning an exchange's lines into rules,
  deciding when two names are the same, and refusing the slips above or a name that begins with `#`.
- **Printing:** spelling each name, writing out each figure, `<1%` or `>99%`, and putting it beside
  the right names.
- **Giving an answer at all.** No proof says that a good list is accepted, or that a run never
  crashes.

**Proved, if Ryser's sum gave the right remainders.** That sum does the counting itself, and it's
only tested (`ryser.sums_were_right`).
- The total and each pair's count are exact, even with several groups or with no draw
  (`tally.count`).
- Enough primes are used for the total and for each pair: their product is above the true count in
  their group.
- One person's counts add up exactly to the total.
- A pair is impossible (`0%` in the grid) exactly when its count is zero. It's forced (`100%`)
  exactly when there's a draw and the pair is in every one.
- A pair's odds equal its count over the total.
- Any other chance is right to the nearest 0.01%, or 1% in the grid, with a tie going up. One that
  would round to 0% or 100% is marked as close to that instead.
- The grid has one row for each person and one column for each task, and each cell is right for its
  own person and task. It's `-` exactly when that pair isn't allowed (`Grid.is_exact`).

**Proved, whatever the sum gave:**
- In an exchange, a pair is allowed exactly when it's two different people who take part and no rule
  bars it, whatever the order of the rules (`exchange.stet`).
- An exchange is never answered if one of its lines names someone whom no line introduces.
- A group's bound is never below its true number of draws, and its total is summed under primes
  whose product exceeds the bound.
- A list of up to 32 people is never refused for the size of a group. A longer one is refused for
  that only if one of the groups that were found has over 32. That those groups are the smallest is
  only tested.

**Checked on every run.** If a check fails, the program stops with no answer. The proofs above rest
on the first three. It's proved that none is left out, but only tested that the check of the tasks'
counts compares the right numbers.
- The groups have each person and task once, and no draw can give a person another group's task.
- If there's said to be no draw, some people have too few choices between them.
- Reducing a fraction hasn't changed its value.
- For each pair that's asked about inside a group, its person's counts add up exactly to the group's
  total, and so do its task's. If a walk is asked for only a few pairs, the tasks are checked by a
  second count under one spare prime instead, which also has to confirm the total and those pairs.
- If no pair inside a group is asked about, its total is confirmed under the spare prime. That
  catches a rounding error, but can miss a slip that's the same under every prime, such as a term
  that's left out. For a group of up to eight it isn't a second count, since one sum serves for
  every prime.

**Also only tested:**
- An exchange is answered as the plain list of its allowed pairs is.
- Fractions are in their lowest terms.
- The grid's columns come in the right order, and a grid of over 100 people is refused.
- The floating-point numbers in Ryser's sum never lose a digit. It's proved that the code's limits
  leave them enough room (the lemmas named `…_stay_exact`), but not that its loops keep to those
  limits.

The tests compare answers with slow, plain counts on random lists of up to 12 people, or 24 if the
tasks are of a few kinds, and on random exchanges of up to nine. They also compare merging with
walking, and the floats with integers on the worst values that their limits allow. The scripts in
`test/` compare the built program with known counts for groups of up to 32 people, both merged and
walked, and try an exchange of 1,000.

## Finding your way around
Everything below is in `src/`. `main.stet` reads the command line, and `answers.stet` takes a list
through the other steps. A rule's tests are in the `.tests` file that's named for its subject.

| Subject | Files |
|-|-|
| Comparing and spelling names | `names` |
| Comments, separators and other rules for any line | `syntax` |
| Telling the two kinds of list apart, and reading each | `roster`, `roster_plain`, `roster_exchange` |
| What an exchange allows | `exchange` |
| The pairs that are asked about | `requests` |
| Counting | `tally`, `permanent` and those under "How it counts" |
| Odds, rounding and the grid's cells | `odds`, `grid` |
| Writing out an answer | `report`, `report_pairs`, `report_grid`, `digits` |
| The wording of refusals, each of which is tested with its rule | `refusals` |

The limits on size and memory are tested in `limits.tests`. The slow models that tests share are in
the `plain*.tests` files, and their other shared helpers are in `helpers.tests`.
