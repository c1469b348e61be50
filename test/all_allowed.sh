#!/bin/sh
# Has the built program, $PROGRAM, count a group of 32 with every pair allowed, which has the largest
# count that a group can.
set -eu
. "$(dirname "$0")/lists.sh"

# There are 32! draws, and each of the 1,024 pairs is in 31! of them.
make_list 32 1
"$PROGRAM" - --all < list > out
expect_equal "$(total)" 263,130,836,933,693,530,167,218,012,160,000,000
expect_equal "$(grep -c ' 8,222,838,654,177,922,817,725,562,880,000,000  *1/32  *3.13%$' out)" 1024
