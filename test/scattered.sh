#!/bin/sh
# Has the built program, $PROGRAM, walk through a whole group of 32 that can't be merged, for each
# kind of question. The expected counts come from working out every term of the alternating sum.
set -eu
. "$(dirname "$0")/lists.sh"

make_list 32 '(p * p * t + 7 * t * t + 13 * p) % 101 < 42'
"$PROGRAM" list --all > out
expect_equal "$(total)" 91,203,034,502,795,059,183,898
expect_equal "$(pair_counts | cksum)" '1265207368 12844'

# The first and last of those pairs, when they're all that is asked about.
pairs=$(sed -n '5p; $p' out | awk '{ print $1 ":" $2 }')
expected=$(pair_counts | sed -n '1p; $p')
"$PROGRAM" list $pairs > out
expect_equal "$(total)" 91,203,034,502,795,059,183,898
expect_equal "$(pair_counts)" "$expected"
