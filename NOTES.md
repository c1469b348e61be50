# Notes

## Open questions about the spec
- **In a gift exchange, should every choice have to be a person?** Tasks may have any names, so a
  typing mistake is refused only if it leaves more tasks than people. With the commas left out, as
  in `Ann: Bob Cy`, each line has one task of its own, and the answer is one draw. Refusing that
  would take an option or a rule that says when the tasks are the people.
- **Should a total by itself be checked as closely as pairs are?** Its spare prime wouldn't notice a
  walk that skipped some terms. Counting one person's pairs too, and adding them up, nearly always
  would. That costs next to nothing at 24 people, but makes a walk for the total 2.5 to 4 times as
  long at 30 to 32, so it isn't done.
- **Is checking each task's counts worth its time?** The owner asked for that check back, and also
  for the speed to be kept, and I found no way to have both in full. I put the check first. Three
  pairs take 1.4 to 2 times as long as they did without it, and one person's choices as long as
  `--all`. A total, and `--all`, take what they did.
- **May tasks be left over?** The spec speaks of a permanent and of a gift exchange, so a draw is
  taken to be one to one. A list with more tasks than people is refused, since in a gift exchange
  that means a misspelled name. One with fewer tasks than people simply has no draw.
- **How many is "about two dozen"?** The time can double with each person in a group, so the limit is
  on the group and not on the list. A group may have 32 people, and a list any number of groups.
- **Must Ryser's sum visit every term?** The spec asks for that sum, with one small update per step,
  modulo primes. I took that to allow skipping terms that are zero, letting subsets whose terms end
  the same way share an update, and adding up terms exactly for a while before reducing them. I took
  it to rule out other formulas, such as rook polynomials, which would probably count households
  faster still, and in less memory.

## Rules that must always hold
1. The total, and each pair's count, is the exact number of valid draws.
2. Enough primes are always used for their product to exceed the bound on the count, and the bound
   is never below the count.
3. When any draw exists, one person's pairing counts add up exactly to the total, and so do one
   task's.
4. A pair is called impossible only if its count is zero, and forced only if it's in every draw.
5. The odds are exact, and rounding never makes an open pair look impossible or certain.
6. A list or a request that can't be understood is refused, and never counted as something else.

## Other rules
- Names that differ only in case, in the kind or number of spaces around their words or in how an
  accent was typed are the same name, which is printed as it was first spelled among the people, or
  among the tasks.
- An invisible character, such as a byte order mark, a direction mark or a joiner, makes no
  difference to what a list or a request means.
- A name can't hold a colon or a comma. A blank name, as after a trailing comma, is refused.
- A line ends with LF or CR LF. One with another line break or a control character inside it, other
  than a tab, is refused, even if it's a comment.
- A line that begins with `#` is a comment. Anywhere else, `#` is part of a name.
- A person may have several lines, which add up. A pair that's listed twice counts once.
- Only the listed pairs are allowed, so someone may draw themselves just if their line says so.
- A person may have no choices, and then there's no draw. A list with nobody in it is refused.
- A pair that isn't allowed may be asked about, and is impossible. A person who has no line, or a
  task that nobody lists, is refused.
- Pairs are printed in the order that they were asked for, and a person's in the order listed.
- A percentage is rounded to two places, with a tie going up. An open pair that would round to 0% or
  100% is shown as `<0.01%` or `>99.99%`.
- With no valid draw, every pair is impossible and its odds are `-`. That answer is given for a list
  of any size.
- If several groups are too large, the refusal names the first person in the list who's in one.
- A group is a smallest set of people who take the same tasks between them in every draw, so a
  forced pair is a group of one.
