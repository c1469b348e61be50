#!/bin/sh
# Has the built program, $PROGRAM, count every pair of a group of 32 whose subsets are merged. The
# expected counts come from working out every term of the alternating sum.
set -eu
. "$(dirname "$0")/lists.sh"

# Nobody may draw their own household of three, or last year's recipient.
make_list 32 'int(p / 3) != int(t / 3) && t != (7 * p + 11) % n'
"$PROGRAM" list --all > out
expect_equal "$(total)" 4,665,307,847,734,495,472,625,099,012,799,486
expect_equal "$(pair_counts | cksum)" '401795153 39644'
