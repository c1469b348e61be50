# Notes

## Open questions about the spec
None.

## Rules that must always hold
1. The total, and each pair's count, is the exact number of valid draws.
2. Draws are counted by Ryser's sum and no other formula. It may skip zero terms and share updates.
3. Enough primes are always used for their product to exceed the bound on the count, and the bound
   is never below the count.
4. When any draw exists, one person's pairing counts add up exactly to the total, and so do one
   task's.
5. The odds are exact. However its chance is rounded, a pair is shown as impossible only if its
   count is zero, and as forced only if it's in every draw.
6. Each cell of the grid speaks of its own row's person and its own column's task, from the same
   exact count that asking for that pair gives.
7. A list or a request that can't be understood is refused, and never counted as something else.
   That includes each slip that README.md lists, and a name that an exchange introduces nowhere,
   wherever the line is.
8. In an exchange, a pair is allowed exactly when it's two different people who take part and no
   line bars it, whatever the order of the lines.
9. An exchange has the same total, and the same count for each allowed pair, as the plain list of
   its allowed pairs. Someone with a name such as `Away` needs another name in that list.
10. Changing one of `'`, `‘` and `’` for another never changes a count, or whether a list is accepted.

## Other rules
In reading:
- A name can't hold a colon or a comma. A blank name, as after a trailing comma, is refused.
- A line ends with LF or CR LF. One with another line break or a control character inside it, other
  than a tab, is refused, even if it's a comment.
- A tab before `never` or `only` is fine just where that word says what kind of line it is.
- A name in a request may have a tab between its words.

In an answer:
- A person may have no choices, and then there's no draw. Asking for their choices prints no row.
- A pair that isn't allowed may be asked about, and is impossible.
- Pairs are printed in the order that they were asked for.
- An open pair that would round to 0.00% or 100.00% is shown as `<0.01%` or `>99.99%`.
- With no valid draw, every pair's odds are `-`. That answer is given for a list of any size.
- A group is a smallest set of people who take the same tasks between them in every draw, so a
  forced pair is a group of one.
- If several groups are too large, the refusal names the first person in the list who's in one.

In a plain list:
- A person may have several lines, which add up. A pair that's listed twice counts once.
- Someone may draw themselves if their line says so.
- A list with nobody in it, or more tasks than people, is refused. With fewer tasks there's no draw.
- A name has one first spelling among the people and another among the tasks, and a person's choices
  are printed in the order listed.
- A request for a person who has no line, or a task that nobody lists, is refused.

In an exchange:
- The last word before a colon says what kind of line it is, and everything before `never` or `only`
  and its space is the person's name.
- A line of any other form, or with no name after its colon, is refused.
- A line is refused with its number, and any name at fault as that line spells it.
- Of several mistakes, a line that can't be read is reported first, then the first name that's
  introduced twice or begins like `#3`, then having over 1,000 people, and then a name that's
  introduced nowhere.
- Those who are away count toward the 1,000. If nobody takes part, the exchange is refused.
- Repeating a bar or an absence is harmless, even on one line.
- The people and the tasks are both those who take part, even someone whom nobody may draw. They're
  spelled as introduced, and they and each person's choices come in the order introduced.
- A request that names someone who's away is refused with the word "away", whatever else it names.

In the grid:
- A whole percentage is rounded once, from the exact odds, so a pair that's listed at 12.50% may
  show `12%`.
- Someone who's away has no row or column, and doesn't count toward the 100.
- A list with no tasks has no grid to refuse, so it gets its opening lines however long it is.
- Too many rows are reported after a mistake in the list, and before a group that's too large.
