#!/bin/sh
# Has real writers wait for each other: behind a suspended build, and in heavy traffic.
set -eu
. "$(dirname "$0")/helpers.sh"

builder='' editors=''
trap 'touch stop; kill -9 $builder 2> /dev/null || true; wait' EXIT

depot init
seq 20000 | sed 's/.*/{"op":"add","id":&,"defect":"OLD"}/' | depot apply > /dev/null

# The build is suspended again and again, until that catches it in its turn.
"$PROGRAM" orders build defect --batch-size 1 > /dev/null &
builder=$!
for try in $(seq 200); do
  kill -CONT "$builder"
  sleep 0.02
  kill -STOP "$builder"
  until grep -q '^State:.T' "/proc/$builder/status"; do sleep 0.01; done
  flock -n orders true || break
done

status=0
timeout 20 "$PROGRAM" orders update 5 --status open --wait 1 2> complaint || status=$?
[ "$status" -eq 3 ] && grep -q busy complaint || fail "behind a suspended build: exit code $status"
kill -9 "$builder"
wait "$builder" 2> /dev/null || true
builder=''
depot get 5 | grep -q '"status":""' || fail 'an edit that gave up was made'

# Eight editors go flat out until the build has ended.
for editor in 0 1 2 3 4 5 6 7; do
  awk -v editor="$editor" 'BEGIN {
    for (i = 1; i % 100 != 0 || (getline line < "stop") < 0; i++) {
      printf "{\"op\":\"add\",\"id\":%d,\"defect\":\"NEW\"}\n", 20000 + i * 8 + editor
      printf "{\"op\":\"update\",\"id\":%d,\"defect\":\"NEW\"}\n", i % 2000 + 1
    }
  }' | depot apply > /dev/null &
  editors="$editors $!"
done

[ "$(timeout 300 "$PROGRAM" orders build defect --batch-size 5000)" = 'defect: ready' ] || fail "the build didn't end"
touch stop
for editor in $editors; do wait "$editor" || fail 'an editor gave up'; done
depot verify
