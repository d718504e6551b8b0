#!/bin/sh
# Matches two catalogs of 20,000 parts that only words tell apart. Each rule has a loop of 100
# approvals, so a chain leads from every word to every other, but they all need the speed.
set -eu

awk 'BEGIN {
  for (i = 0; i < 100; i++) {
    loop = loop (i ? ", " : "") sprintf( \
      "{\"use\": \"w%d\", \"for\": \"w%d\", \"chains\": true, \"needs\": [\"speed\"]}", \
      i, (i + 1) % 100)
  }
  printf "{\"seal\": ["
  for (i = 0; i < 3; i++) {
    printf "{\"attribute\": \"a%d\", \"must\": \"equal\", \"stand_ins\": [%s]},\n", i, loop
  }
  print "{\"attribute\": \"speed\", \"must\": \"equal\", \"unit\": \"rpm\", \"required\": false}]}"
}' > rules.json

layout='{"part": "no", "attributes": {"a0": {"column": "a0"}, "a1": {"column": "a1"},
  "a2": {"column": "a2"}, "speed": {"column": "speed", "unit": "rpm"}}}'
echo "{\"theirs\": $layout, \"ours\": $layout}" > mapping.json

# A part's words are the digits of its number in base 30. Only their first part has a speed.
echo no,a0,a1,a2,speed | tee theirs.csv > ours.csv
awk 'BEGIN {
  for (i = 0; i < 20000; i++) {
    words = sprintf("w%d,w%d,w%d", i % 30, int(i / 30) % 30, int(i / 900))
    printf "T%d,%s,%s\n", i, words, i ? "" : "500" >> "theirs.csv"
    printf "O%d,%s,500\n", i, words >> "ours.csv"
  }
}'

"$PROGRAM" --theirs theirs.csv --ours ours.csv --mapping mapping.json --rules rules.json \
  --max-blockers 0 --out report.csv

# That part is equivalent to all of ours, and each of the others just to its twin.
awk 'BEGIN {
  print "their_part,our_part,relation"
  for (stand_ins = 0; stand_ins <= 3; stand_ins++) {
    for (i = 0; i < 20000; i++) {
      if ((i % 30 > 0) + (int(i / 30) % 30 > 0) + (i >= 900) == stand_ins) {
        printf "T0,O%d,equivalent\n", i
      }
    }
  }
  for (i = 1; i < 20000; i++) printf "T%d,O%d,equivalent\n", i, i
}' > expected
cut -d , -f 1-3 report.csv | cmp - expected
