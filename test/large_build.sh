#!/bin/sh
# Builds an index on a million orders, while an editor adds and changes orders as fast as it can.
set -eu
. "$(dirname "$0")/helpers.sh"

depot init
awk 'BEGIN {
  for (id = 1; id <= 1000000; id++)
    printf "{\"op\":\"add\",\"id\":%d,\"tram\":\"%d\",\"defect\":\"D%d\"}\n", id, id % 300, id % 500
}' | depot apply > /dev/null

# The editor stops when the build has ended, or after far more edits than a build should last for.
awk 'BEGIN {
  for (i = 1; i <= 5000000; i++) {
    if (i % 1000 == 0 && (getline line < "stop") >= 0) exit
    printf "{\"op\":\"add\",\"id\":%d,\"defect\":\"NEW\"}\n", 1000000 + i
    printf "{\"op\":\"update\",\"id\":%d,\"defect\":\"NEW\"}\n", i % 100000 * 10 + 1
  }
  print "the edits ran out before the build ended" > "ran_out"
}' | depot apply > acknowledged &
editor=$!
trap 'touch stop; wait' EXIT

[ "$(depot build defect --batch-size 5000)" = 'defect: ready' ]
edits_during_build=$(wc -l < acknowledged)
touch stop
wait "$editor"
[ ! -e ran_out ] || fail "$(cat ran_out)"
[ "$edits_during_build" -ge 1000 ] || fail 'the build kept the editor out'

depot verify
depot list > table
for defect in D1 D2 NEW; do
  depot find defect "$defect" --explain > found 2> source
  grep -q 'read the index' source
  grep "\"defect\":\"$defect\"" table | cmp - found
done

echo "$edits_during_build edits were acknowledged during the build"
