#!/bin/sh
# Has the built program, $PROGRAM, count every pair of a dense group of 32 with no structure, which
# has the longest terms and fills the bins most often. The expected counts come from working out
# every term of the alternating sum.
set -eu
. "$(dirname "$0")/lists.sh"

make_list 32 '(p * p * t + 7 * t * t + 13 * p) % 101 < 72'
draws=4,141,841,379,180,176,655,051,226,038,666
"$PROGRAM" list --all > out
expect_equal "$(total)" $draws
expect_equal "$(pair_counts | cksum)" '1235214589 29120'

# A total that's asked for by itself is summed another way.
"$PROGRAM" list > out
expect_equal "$(total)" $draws
