# Reviews

## 2027-01-08, at bf978de
**No bug was found.**

### What I tried
All of it ran through the built program, and was compared with counters written for this review.
- About 22,000 generated lists of 1 to 32 people: random at every density, households, bands,
  blocks, rings, and full rows among nearly empty ones. For about 21,000, including some 480 of 25
  to 32 people, the total, a few pairs, `--all` and `--grid` matched a count by subsets. For 190 more
  the total matched a rook polynomial. For the rest, the program's answers agreed with each other.
- 13 dense lists of 30 or 32 people. Each total matched the whole of Ryser's sum, modulo 2^64.
- 6,000 grids of small exchanges and plain lists, compared character for character. They had
  shuffled and repeated lines, respelled names, and names such as `never`, `Bob only` and `0%`.
- Both sides of each limit: groups of 32 and 33, grids of 100 and 101, and exchanges of 1,000 and
  1,001. An exchange of nearly a million lines took 3 s, and lists of 100,000 people under 1 s.
- Wide, invisible and combining characters, `#` behind an invisible one, CR LF, an empty list, two
  exchanges joined, a folder, a full disk, and the program piped into itself.

### For the owner to decide
None of these is counted as a bug, but the first four give a wrong count with exit 0 and no warning.
In the inputs, ` / ` separates lines.
1. **Should an exchange whose first line is mistyped or missing be refused?** In
   examples/exchange.txt, write `exchange:` with a colon like every other line, or leave that line
   out. It's then a plain list, whose people include "household" and "Ann never", and the answer is
   `Valid draws: 0` where 16 was meant. It's refused only if that leaves more tasks than people.
2. **Should a `#` after a space be refused?** A comment at the end of a line is read as names, and
   README.md doesn't warn of it. `exchange / people: Ann, Bob, Cy # new, maybe` has four people and
   9 draws, where 2 was meant. `Ann: wash, dry / Bob: wash / Cy: wash # prefers mornings` has 1 draw,
   where there's none.
3. **Should Turkish capitals match?** NOTES.md says that case makes no difference to a name, and the
   program follows Unicode's default rules, which don't pair `ı` with `I`. So
   `Işık: a / IŞIK: b / Ali: a, b` has three people and no draw, where two people have 2.
4. **Two gaps that you've already accepted remain.** `exchange / people: Ann, Bob, Cy Di` has three
   people, and the plain list `#1: a / Bob: a, b / Cy: a, b` drops the person `#1`.
5. **Should a tab inside a name print as a space?** It's read as one, but `Mary<tab>Ann` prints as
   `Mary�Ann`. A test asks for that, and the counts are right.
6. **Is 19 s acceptable for a group of 32?** That's the slowest `--all` that I saw, on four cores,
   where README.md says "over 8 s". About 20 of the people could draw nearly anyone, and the rest a
   random half. The total alone took 0.1 s, and no run on 26 people or fewer took over 0.3 s.

The question about `<1%` and `>99%` in NOTES.md is still open. I'd keep them, since SPEC.md calls a
pair impossible only if its count is zero.
