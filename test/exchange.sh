#!/bin/sh
# Has the built program, $PROGRAM, answer exchanges of 1,000 people, the most that are allowed.
set -eu
. "$(dirname "$0")/lists.sh"

names() { seq -s , -f 'p%g' "$1" "$2"; }
printf 'exchange\npeople: %s\n' "$(names 0 999)" > everyone

# Groups of 32 are answered just as their plain list is.
for p in $(seq 0 999); do
  first=$((p / 32 * 32))
  echo "p$p only: $(names $first $((first < 992 ? first + 31 : 999)))"
done > rules
cat everyone rules | "$PROGRAM" - p0 p999 p0:p999 > out
make_list 1000 'p != t && int(p / 32) == int(t / 32)'
"$PROGRAM" list p0 p999 p0:p999 > expected
cmp expected out

# Keeping over half of them apart leaves no draw, with 501 * 499 + 499 * 999 allowed pairs.
echo "apart: $(names 0 500)" | cat everyone - | "$PROGRAM" - --all > out
expect_equal "$(total)" 0
expect_equal "$(grep -c 'impossible$' out)" 748500

# With no bars they're all one group.
code=0
"$PROGRAM" everyone 2> err || code=$?
expect_equal "$code" 1
grep -q 'p0 is in a group of 1000 people' err
