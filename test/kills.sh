#!/bin/sh
# Kills a real build and a real editor, over and over, and checks the store after each restart.
set -eu
export LC_ALL=C

depot() { "$PROGRAM" orders "$@"; }
ids() { sed 's/^{"id":\([0-9]*\),.*/\1/'; }
scanned() { depot status | awk '/scanned/ { print $6 + 0; next } { print 999999 }'; }

depot init
seq 100000 | sed 's/.*/{"op":"add","id":&,"defect":"OLD"}/' | depot apply > /dev/null
depot build defect --batch-size 100 --steps 1 > /dev/null

for round in 1 2 3 4 5 6 7 8 9; do
  # Each round has its own orders, which are spread over the table on both sides of the scan.
  awk -v round="$round" 'BEGIN {
    for (i = 0; i < 10000; i++) {
      id = (i * 7919 % 10000) * 10 + round
      if (i % 3 == 0) printf "{\"op\":\"delete\",\"id\":%d}\n", id
      else printf "{\"op\":\"update\",\"id\":%d,\"defect\":\"NEW\"}\n", id
    }
  }' > edits

  before=$(scanned)
  "$PROGRAM" orders build --batch-size 100 > /dev/null &
  builder=$!
  "$PROGRAM" orders apply < edits > "acknowledged$round" &
  editor=$!
  sleep "0.0$round"
  kill -9 "$builder" "$editor" 2> /dev/null || true
  wait

  [ "$(scanned)" -ge "$before" ] || { echo "the build went back from order $before"; exit 1; }
done

[ "$(depot build defect)" = 'defect: ready' ]
depot verify > /dev/null
depot list > table
for defect in OLD NEW; do
  depot find defect "$defect" > "$defect"
  grep "\"defect\":\"$defect\"" table | cmp - "$defect"
done

# A kill can cut the last acknowledgment short, so only whole lines count.
for file in acknowledged?; do head -n "$(wc -l < "$file")" "$file"; done > acknowledged
sed -n 's/^updated //p' acknowledged | sort > updated
sed -n 's/^deleted //p' acknowledged | sort > deleted
[ -z "$(ids < NEW | sort | comm -13 - updated)" ] || { echo 'an update was lost'; exit 1; }
[ -z "$(ids < table | sort | comm -12 - deleted)" ] || { echo 'a delete was lost'; exit 1; }
echo "$(wc -l < acknowledged) edits were acknowledged"
