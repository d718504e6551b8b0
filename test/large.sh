#!/bin/sh
# Matches two catalogs of 20,000 bearings, whose answer is known by construction.
set -eu

example=$(dirname "$0")/../example
head -n 1 "$example/theirs.csv" > theirs.csv
head -n 1 "$example/ours.csv" > ours.csv

# The sizes form a grid on which each two parts differ in at least two of bore, outside and width.
# Ours is the same size as theirs, in micrometers. Every fourth one is a micrometer too loose.
awk 'BEGIN {
  for (i = 0; i < 20000; i++) {
    bore = 1 + i % 200; outside = 201 + int(i / 200); width = bore + outside
    printf "T%d,Ball bearing,%d,+0/-.0005,%d,+0/-.0005,%d,-,1000,500,,,,,\n", \
      i, bore, outside, width >> "theirs.csv"
    printf "O%d,bearing,%d um 0/-%s,%d um 0/-12.7,%d um ±200,open,5,500,,,\n", \
      i, bore * 25400, i % 4 ? "12.7" : "13.7", outside * 25400, width * 25400 >> "ours.csv"
  }
}'

"$PROGRAM" --theirs theirs.csv --ours ours.csv --mapping "$example/mapping.json" \
  --rules "$example/rules.json" --out report.csv

awk 'BEGIN {
  print "their_part,our_part,relation,ours_blocked_by"
  for (i = 0; i < 20000; i++) {
    printf "T%d,O%d,%s\n", i, i, i % 4 ? "ours_replaces_theirs," : "near_miss,bore"
  }
}' > expected
cut -d , -f 1-4 report.csv | cmp - expected

"$PROGRAM" --theirs theirs.csv --ours ours.csv --mapping "$example/mapping.json" \
  --rules "$example/rules.json" --offers --out offers.csv

awk 'BEGIN {
  print "their_part,our_part,relation,remarks"
  for (i = 0; i < 20000; i++) {
    if (i % 4) printf "T%d,O%d,ours_replaces_theirs,\n", i, i
    else printf "T%d,,no_offer,\n", i
  }
}' | cmp - offers.csv
