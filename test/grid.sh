#!/bin/sh
# Has the built program, $PROGRAM, print the largest grid: 100 people, in groups of up to 32.
set -eu
. "$(dirname "$0")/lists.sh"

# Everyone may draw the others in their group, and anyone in an earlier one, which never happens.
make_list 100 'p != t && int(t / 32) <= int(p / 32)'
"$PROGRAM" list --grid > out
expect_equal "$(head -n 1 out)" '100 people, 100 tasks, 4 independent groups'

awk 'BEGIN {
  printf "Person"
  for (t = 0; t < 100; t++) printf " p%d", t
  for (p = 0; p < 100; p++) {
    printf "\np%d", p
    for (t = 0; t < 100; t++) {
      ahead = int(t / 32) - int(p / 32)
      printf " %s", (p == t || ahead > 0 ? "-" : ahead < 0 ? "0%" : p < 96 ? "3%" : "33%")
    }
  }
  print ""
}' > expected
tail -n +4 out | tr -s ' ' | cmp expected -
