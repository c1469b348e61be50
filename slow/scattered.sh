#!/bin/sh
# Counts groups of 32 that can't be merged, which takes the gate's development build a minute or more.
# Run it as `PROGRAM=$PWD/out/draws sh slow/scattered.sh`. The expected counts come from working out
# every term of the alternating sum.
set -eu

folder=$(mktemp -d)
trap 'rm -r "$folder"' EXIT
cd "$folder"

# Writes a list of $1 people to the file `list`, where person p may draw t if the condition $2 holds.
make_list() {
  awk -v n="$1" 'BEGIN {
    for (p = 0; p < n; p++) {
      line = ""
      for (t = 0; t < n; t++) if ('"$2"') line = line (line == "" ? " " : ", ") "p" t
      print "p" p ":" line
    }
  }' > list
}

expect_equal() {
  [ "$1" = "$2" ] || { echo "expected '$2', but got '$1'"; exit 1; }
}

total() { sed -n 's/^Valid draws: //p' out; }
pair_counts() { awk 'NR > 4 { print $3 }' out; }

# A scattered list, whose zero terms are sieved out.
make_list 32 '(p * p * t + 7 * t * t + 13 * p) % 101 < 42'
"$PROGRAM" list --all > out
expect_equal "$(total)" 91,203,034,502,795,059,183,898
expect_equal "$(pair_counts | cksum)" '1265207368 12844'

# A dense list with no structure, which has the longest terms.
make_list 32 '(p * p * t + 7 * t * t + 13 * p) % 101 < 72'
"$PROGRAM" list --all > out
expect_equal "$(total)" 4,141,841,379,180,176,655,051,226,038,666
expect_equal "$(pair_counts | cksum)" '1235214589 29120'
echo passed
