# Reviews

## 2027-01-08, at bf978de
**No bug was found.**

### What I tried
All of it ran through the built program, and was compared with counters written for this review.
- About 22,000 generated lists of 1 to 32 people: random at every density, households, bands,
  blocks, rings, and full rows among nearly empty ones. For about 21,000, including some 480 of 25
  to 32 people, the total, a few pairs, `--all` and `--grid` matched a count by subsets. For 190 more
  the total matched a rook polynomial. For the rest, the program's answers agreed with each other.
- 13 dense lists of 30 or 32 people. Each total matched the whole of Ryser's sum, modulo 2^64.
- 6,000 grids of small exchanges and plain lists, compared character for character. They had
  shuffled and repeated lines, respelled names, and names such as `never`, `Bob only` and `0%`.
- Both sides of each limit: groups of 32 and 33, grids of 100 and 101, and exchanges of 1,000 and
  1,001. An exchange of nearly a million lines took 3 s, and lists of 100,000 people under 1 s.
- Wide, invisible and combining characters, `#` behind an invisible one, CR LF, an empty list, two
  exchanges joined, a folder, a full disk, and the program piped into itself.

### For the owner to decide
None of these is counted as a bug, but the first four give a wrong count with exit 0 and no warning.
In the inputs, ` / ` separates lines.
1. **Should an exchange whose first line is mistyped or missing be refused?** In
   examples/exchange.txt, write `exchange:` with a colon like every other line, or leave that line
   out. It's then a plain list, whose people include "household" and "Ann never", and the answer is
   `Valid draws: 0` where 16 was meant. It's refused only if that leaves more tasks than people.
2. **Should a `#` after a space be refused?** A comment at the end of a line is read as names, and
   README.md doesn't warn of it. `exchange / people: Ann, Bob, Cy # new, maybe` has four people and
   9 draws, where 2 was meant. `Ann: wash, dry / Bob: wash / Cy: wash # prefers mornings` has 1 draw,
   where there's none.
3. **Should Turkish capitals match?** NOTES.md says that case makes no difference to a name, and the
   program follows Unicode's default rules, which don't pair `ı` with `I`. So
   `Işık: a / IŞIK: b / Ali: a, b` has three people and no draw, where two people have 2.
4. **Two gaps that you've already accepted remain.** `exchange / people: Ann, Bob, Cy Di` has three
   people, and the plain list `#1: a / Bob: a, b / Cy: a, b` drops the person `#1`.
5. **Should a tab inside a name print as a space?** It's read as one, but `Mary<tab>Ann` prints as
   `Mary�Ann`. A test asks for that, and the counts are right.
6. **Is 19 s acceptable for a group of 32?** That's the slowest `--all` that I saw, on four cores,
   where README.md says "over 8 s". About 20 of the people could draw nearly anyone, and the rest a
   random half. The total alone took 0.1 s, and no run on 26 people or fewer took over 0.3 s.

The question about `<1%` and `>99%` in NOTES.md is still open. I'd keep them, since SPEC.md calls a
pair impossible only if its count is zero.

## 2027-01-08, a second review, at daef67a
**No bug was found.**

### What I tried
I looked where the review above didn't, mostly with a release built as README.md says, in a fresh
clone.
- About 2,900 lists of 9 to 32 people, shaped to strain merging and the floats: repeated rows and
  columns, staircases, crossing teams, bit patterns, two cliques with a bridge, and bars crowded into
  a few columns. For 2,339, including 1,424 of over 24 people, the total and every pair's count,
  lowest terms and chance matched a counter written for this review. Of the rest, 159 had no draw,
  and for 436 the program's totals agreed with each other.
- Other processors. A `--no-avx512` build gave the same `--all` on 2,618 of those lists, and so did
  the release on six exchanges under valgrind, which has no AVX-512. Two exchanges each gave one
  answer in 200 runs on one to four cores. I didn't try ARM, or a chip without AVX2.
- 1,500 lists with planted groups, since it's only tested that the groups are the smallest. The
  number of groups, the total and the person named in a refusal were always right.
- A search of 3,000 steps for the slowest and the hungriest groups of 30 or 32. None panicked. The
  most memory that I measured for `--all` was 315 MB.
- Lists that are hard to match up: triangles of 2,000 people, and chains, rings and shortages of
  100,000. Also `--all` on 40 groups of 25. None took over 1.1 s.
- Every order of the four kinds of mistake that NOTES.md ranks, and both examples cut at each byte.
- Closed and slow streams, links, a file name that isn't UTF-8, UTF-16 text, malformed and repeated
  requests, and names with `|`, `-`, emoji, Greek, Korean or 200,000 accents.

### For the owner to decide
None of these is counted as a bug, but the first three give an unintended count with exit 0 and no
warning. The earlier review's questions are still open. In the inputs, ` / ` separates lines.
1. **Should other commas separate names, or be refused?** A Chinese keyboard types `，`, so
   `exchange / household: 小明，小红 / household: 小刚，小丽 / people: 小华` has three people and 2
   draws, where five people have 16. The Arabic `،`, a semicolon and a spreadsheet's tab join names
   too. README.md warns of a missing comma, but this organizer has typed every one.
2. **Should `'` and `’` be the same in a name?** Phones and word processors swap them.
   `Ann: O'Neil / Bob: O’Neil / O'Neil: Ann` has 1 draw, in which both draw O'Neil, where there's
   none. An exchange refuses the other spelling in a rule, but lets both be introduced.
3. **Are `Weiß` and `Weiss` two people?** Ignoring case makes them one. An exchange that introduces
   both is refused, but a plain list adds their lines up: `Weiß: a / Weiss: b / Al: a, b` has two
   people and 2 draws, where three people have none.
4. **Should invisible direction characters be left out when printing?** A pasted name may be wrapped
   in U+202A and U+202C, or U+2068 and U+2069. It's read as `Ann` and counted rightly, but prints as
   `�Ann�`.
5. **Should a request for someone with no choices say so?** Asking for `Ann` with
   `exchange / people: Ann, Bob, Cy / Ann only: Cy / away: Cy` prints the opening lines, with 0 draws,
   and not a word about her.
6. **Should README.md say that ordinary exchanges are among its slowest lists?** With 32 people in
   households, `--grid` took 0.03 s with last year's draws barred, and 3.4 s with two years'. With no
   households and three years' it took 6 s, or 28 s on one core without AVX-512. At 28 people, no
   such exchange took over 0.4 s on four cores.
