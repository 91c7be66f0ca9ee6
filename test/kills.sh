#!/bin/sh
# Kills a real editor and a real build, in each of its stages, and checks the store after each kill.
# It waits for each process to get where it should be killed, so no kill depends on good timing.
set -eu
. "$(dirname "$0")/helpers.sh"
export LC_ALL=C

index=${1:-defect}

query() {
  if [ "$index" = defect ]; then depot find defect "$1" --explain
  else depot search "defect=$1" --explain
  fi
}

editor='' builder=''
trap 'kill -9 $editor $builder 2> /dev/null || true; wait' EXIT

# Fails unless it's the kill that ends the process.
kill_running() {
  kill -9 "$1"
  status=0
  wait "$1" 2> /dev/null || status=$?
  [ "$status" -eq 137 ] || fail "a process ended by itself, with $status"
}

# Each round has its own orders, which are spread over the table on both sides of the scan. The
# editor deletes a third of them and keeps updating the rest, with the edit's number as the note.
start_editor() {
  : > acknowledged
  awk -v round="$1" 'BEGIN {
    for (i = 0; i < 10000000; i++) {
      id = (i * 7919 % 10000) * 10 + round
      if (id % 3 == 0 && i >= 10000) continue
      edits++
      if (id % 3 == 0) printf "{\"op\":\"delete\",\"id\":%d}\n", id
      else printf "{\"op\":\"update\",\"id\":%d,\"defect\":\"NEW\",\"note\":\"%d\"}\n", id, edits
    }
  }' | "$PROGRAM" orders apply > acknowledged &
  editor=$!
  wait_until grep -q deleted acknowledged
}

kill_editor() {
  kill_running "$editor"
  editor=''

  # A kill can cut the last acknowledgment short, so only whole lines count.
  head -n "$(wc -l < acknowledged)" acknowledged > whole_lines
  grep -q updated whole_lines && grep -q deleted whole_lines || fail 'nothing was acknowledged'
  awk '{ print $1, $2, NR }' whole_lines >> expected
  expect_acknowledged_edits
}

# Checks the edits of every round so far.
expect_acknowledged_edits() {
  depot list | tr -d '"}' | awk -F '[:,]' '{ print $2, $NF }' > notes
  awk '
    FILENAME == "notes" { note[$1] = $2 + 0; next }
    $1 == "deleted" ? $2 in note : note[$2] < $3 { print "this was lost: " $0; exit 1 }
  ' notes expected
}

# Prints a number that rises as the build gets on with the stage, and fails in any other stage.
progress_in() {
  depot status | awk -v stage="$1" '
    index($2, stage) != 1 { exit 1 }
    { print stage == "scanned" ? $6 + 0 : -$3 }'
}

has_passed() { seen=$(progress_in "$1") && [ "$seen" -gt "$2" ]; }

kill_during() {
  stage=$1 round=$2
  before=$(progress_in "$stage")
  "$PROGRAM" orders build --batch-size 1 > /dev/null &
  builder=$!
  start_editor "$round"
  wait_until has_passed "$stage" "$before"
  sleep "0.0$round"
  kill_running "$builder"
  builder=''
  kill_editor

  after=$(progress_in "$stage") || fail "the kill missed its stage: $(depot status)"
  [ "$after" -ge "$seen" ] || fail "the build went back to: $(depot status)"
}

has_read_some_orders() { [ "$(sum_bytes r < "/proc/$builder/io")" -gt 1000000 ]; }
is_waiting_for_turn() { ! flock -n orders/queue.lock true; }

# This holds the writers' lock meanwhile, so that the build can't end before the kill.
kill_check_when() {
  exec 9< orders/writer.lock
  flock 9
  "$PROGRAM" orders build > /dev/null 9<&- &
  builder=$!
  wait_until "$1"
  kill_running "$builder"
  builder=''
  exec 9<&-

  [ "$(depot status)" = "$index: checking" ] || fail "after a killed check: $(depot status)"
  query NEW 2>&1 > /dev/null | grep -q 'read the table'
}

depot init
seq 100000 | sed 's/.*/{"op":"add","id":&,"defect":"OLD"}/' | depot apply > /dev/null
depot build "$index" --batch-size 50000 --steps 1 > /dev/null
for round in 1 2 3 4; do kill_during scanned "$round"; done

# These fill the side log. No round edits them, so only the merge can take them out.
seq 10 10 50000 | sed 's/.*/{"op":"update","id":&,"defect":"LOGGED"}/' | depot apply > /dev/null
depot build --batch-size 100000 --steps 1 > /dev/null
for round in 5 6 7 8; do kill_during merging "$round"; done

depot build --batch-size 100000 --steps 1 > /dev/null
kill_check_when has_read_some_orders
start_editor 9
kill_editor
kill_check_when is_waiting_for_turn

[ "$(depot build)" = "$index: ready" ]
expect_acknowledged_edits
depot verify > /dev/null
depot list > table
for defect in OLD NEW LOGGED; do
  query "$defect" > "$defect" 2> source
  grep -q 'read the index' source
  grep "\"defect\":\"$defect\"" table | cmp - "$defect"
done

[ "$(wc -l < LOGGED)" -eq 5000 ] || fail 'an edit in the side log was lost'
echo "$(wc -l < expected) edits were acknowledged"
