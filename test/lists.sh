# What the scripts that count large lists share.

# Writes a list of $1 people to the file `list`, where person p may draw t if the condition $2 holds.
make_list() {
  awk -v n="$1" 'BEGIN {
    for (p = 0; p < n; p++) {
      line = ""
      for (t = 0; t < n; t++) if ('"$2"') line = line (line == "" ? " " : ", ") "p" t
      print "p" p ":" line
    }
  }' > list
}

expect_equal() {
  [ "$1" = "$2" ] || { echo "expected '$2', but got '$1'"; exit 1; }
}

total() { sed -n 's/^Valid draws: //p' out; }
pair_counts() { awk 'NR > 4 { print $3 }' out; }
