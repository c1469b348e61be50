#!/bin/sh
# Has the built program, $PROGRAM, count groups of about two dozen, the size that it's meant for. The
# expected counts come from formulas, or from a count by subsets that shares nothing with the program.
set -eu
. "$(dirname "$0")/lists.sh"

# Two dozen people who don't draw themselves: the derangements, with each pair in one 23rd.
make_list 24 'p != t'
"$PROGRAM" list --all > out
expect_equal "$(total)" 228,250,211,305,338,670,494,289
expect_equal "$(pair_counts | grep -c .)" 552
expect_equal "$(pair_counts | sort -u)" 9,923,922,230,666,898,717,143

# Nor the next person around the table: the menage number.
make_list 24 'p != t && (p + 1) % n != t'
"$PROGRAM" list > out
expect_equal "$(total)" 80,399,425,364,623,070,680,706

# A list with no symmetry.
make_list 24 'p != t && (p * p + 3 * t + p * t) % 7 > 1'
"$PROGRAM" list p0:p1 p11:p7 p23:p22 > out
expect_equal "$(total)" 106,330,441,172,929,517,952
expect_equal "$(pair_counts | paste -s -d ' ' -)" \
  '6,031,088,406,988,702,848 6,123,712,734,316,395,648 5,350,146,431,662,287,360'

# 26! needs all three primes.
make_list 26 1
"$PROGRAM" list --all > out
expect_equal "$(total)" 403,291,461,126,605,635,584,000,000
expect_equal "$(pair_counts | sort -u)" 15,511,210,043,330,985,984,000,000

# Two groups of two dozen, whose total is the square of the first one above.
make_list 48 'p != t && p % 2 == t % 2'
"$PROGRAM" list p0:p1 > out
expect_equal "$(total)" 52,098,158,960,931,753,026,793,580,789,177,991,955,581,615,521
expect_equal "$(pair_counts)" 0
