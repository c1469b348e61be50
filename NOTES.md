# Notes

## Open questions about the spec
None.

## Rules that must always hold
1. The total, and each pair's count, is the exact number of valid draws.
2. Enough primes are always used for their product to exceed the bound on the count, and the bound
   is never below the count.
3. When any draw exists, one person's pairing counts add up exactly to the total, and so do one
   task's.
4. A pair is called impossible only if its count is zero, and forced only if it's in every draw.
5. The odds are exact, and rounding never makes an open pair look impossible or certain.
6. A list or a request that can't be understood is refused, and never counted as something else.
7. In an exchange, a pair is allowed exactly when it's two different people who take part and no
   line bars it, whatever the order of the lines.
8. An exchange has the same total, and the same count for each allowed pair, as the plain list of
   its allowed pairs. Someone with a name such as `Away` needs another name in that list.
9. In an exchange, a name that's introduced nowhere is refused, and never ignored or taken for a new
   person.
10. Draws are counted by Ryser's sum and no other formula. It may skip zero terms and share updates.
11. Each cell of the grid speaks of its own row's person and its own column's task, from the same
    exact count that asking for that pair gives.
12. A list with one of the slips that README.md lists is refused, wherever the line is, and never
    counted as something else.
13. Changing one of `'`, `‘` and `’` for another never changes a count, or whether a list is accepted.

## Other rules
- Any kind or number of spaces around a name's words makes the same name. A request may even have a
  tab between them.
- An invisible character, such as a byte order mark, a direction mark or a joiner, makes no
  difference to what a list or a request means.
- A name can't hold a colon or a comma. A blank name, as after a trailing comma, is refused.
- A line ends with LF or CR LF. One with another line break or a control character inside it, other
  than a tab, is refused, even if it's a comment.
- A name can't end with a tab and `never` or `only`. That tab is fine just where the word says what
  kind of line it is.
- A line that begins with `#` is a comment, even if a digit follows.
- A person may have no choices, and then there's no draw. A list with nobody in it is refused.
- A pair that isn't allowed may be asked about, and is impossible.
- Pairs are printed in the order that they were asked for.
- A percentage is rounded to two places, with a tie going up. An open pair that would round to 0% or
  100% is shown as `<0.01%` or `>99.99%`.
- With no valid draw, every pair is impossible and its odds are `-`. That answer is given for a list
  of any size.
- If several groups are too large, the refusal names the first person in the list who's in one.
- A group is a smallest set of people who take the same tasks between them in every draw, so a
  forced pair is a group of one.

In a plain list:
- A person may have several lines, which add up. A pair that's listed twice counts once.
- Only the listed pairs are allowed, so someone may draw themselves just if their line says so.
- A person may be called just `Never` or `Only`, since no name comes before the word.
- More tasks than people are refused, and with fewer there's no draw.
- A name is printed as it was first spelled among the people, or among the tasks, and a person's
  choices in the order listed.
- A request for a person who has no line, or a task that nobody lists, is refused.

In an exchange:
- `exchange` and the six words are compared as names are. The last word before a colon says what
  kind of line it is, and everything before `never` or `only` and its space is the person's name.
- A line of any other form, one with no name after its colon, a blank name, a person who's
  introduced twice and a name that's introduced nowhere are refused, with the line's number and any
  name at fault, as that line spells it.
- Of several mistakes, a line that can't be read is reported first, then the first name that's
  introduced twice or begins like `#3`, then having over 1,000 people, and then a name that's
  introduced nowhere.
- A name begins with `#` even if invisible characters come first, and can't be introduced even for
  someone who's away.
- Those who are away count toward the 1,000. If nobody takes part, the exchange is refused.
- Repeating a bar or an absence is harmless, even on one line.
- The people and the tasks are both those who take part, even someone whom nobody may draw. They're
  spelled as introduced, and they and each person's choices come in the order introduced.
- A request that names someone who's away is refused with the word "away", whatever else it names.

In the grid:
- A whole percentage is rounded once, from the exact odds, so a pair that's listed at 12.50% may
  show `12%`.
- Someone with no choices has a row. Someone who's away has no row or column, and doesn't count
  toward the 100.
- A list with no tasks has no grid to refuse, so it gets its opening lines however long it is.
- Too many rows are reported after a mistake in the list, and before a group that's too large.
