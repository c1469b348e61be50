# Notes

## Open questions about the spec
- **May tasks be left over?** The spec speaks of a permanent and of a gift exchange, so a draw is
  taken to be one to one. A list with more tasks than people is refused, since in a gift exchange
  that means a misspelled name. One with fewer tasks than people simply has no draw.
- **How many is "about two dozen"?** The time doubles with each person in a group, so the limit is
  on the group and not on the list. A group may have 32 people, and a list any number of groups.

## Rules that must always hold
1. The total, and each pair's count, is the exact number of valid draws.
2. Enough primes are always used for their product to exceed the bound on the count, and the bound
   is never below the count.
3. When any draw exists, one person's pairing counts add up exactly to the total.
4. A pair is called impossible only if its count is zero, and forced only if it's in every draw.
5. The odds are exact, and rounding never makes an open pair look impossible or certain.
6. A list or a request that can't be understood is refused, and never counted as something else.
