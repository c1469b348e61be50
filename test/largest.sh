#!/bin/sh
# Has the built program, $PROGRAM, count the largest group that's allowed, with the largest count.
set -eu

tasks=$(seq -s , 32)
output=$(seq 32 | sed "s/$/: $tasks/" | "$PROGRAM" - --all)

# There are 32! draws, and each of the 1,024 pairs is in 31! of them.
echo "$output" | grep -qx 'Valid draws: 263,130,836,933,693,530,167,218,012,160,000,000'
rows=$(echo "$output" | grep -c ' 8,222,838,654,177,922,817,725,562,880,000,000  *1/32  *3.13%$')
[ "$rows" = 1024 ]
