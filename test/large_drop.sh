#!/bin/sh
# Drops indexes on a million orders: a ready one, and one that a running build is at work on.
set -eu
. "$(dirname "$0")/helpers.sh"

builder=''
trap 'kill -9 $builder 2> /dev/null || true; wait' EXIT

has_stepped() { [ "$(depot status)" != "$before" ]; }

# Resumes every build, and returns once it has taken a step. It would need a million for each.
start_slow_build() {
  before=$(depot status)
  "$PROGRAM" orders build --batch-size 1 > built 2> complaint &
  builder=$!
  wait_until has_stepped
}

expect_builder_exit() {
  status=0
  wait "$builder" 2> /dev/null || status=$?
  builder=''
  [ "$status" -eq "$1" ] || fail "the build ended with $status, and not $1"
}

depot init
awk 'BEGIN {
  for (id = 1; id <= 1000000; id++)
    printf "{\"op\":\"add\",\"id\":%d,\"tram\":\"%d\",\"note\":\"job %d\"}\n", id, id % 300, id
}' | depot apply > /dev/null

table=$(depot list | cksum)
depot build tram --batch-size 50000
without_note=$(segment_bytes)
depot build note --batch-size 50000

# Beyond opening the store, a drop reads and writes only the head, which holds about 64 KB at most.
by_drop=$(count_bytes rw drop note)
[ "$(cat said)" = 'note: dropped' ]
by_get=$(count_bytes rw get 1)
extra=$((by_drop - by_get))
[ "$extra" -lt 200000 ] || fail "a drop read and wrote $extra bytes"

# These change nothing, but are enough for a new segment.
seq 5000 | sed 's/.*/{"op":"update","id":&,"note":"job &"}/' | depot apply > /dev/null
[ "$(segment_bytes)" -lt $((without_note * 101 / 100)) ] || fail "the disk space didn't come back"

depot build note --batch-size 500000 --steps 1
start_slow_build
depot drop note
expect_builder_exit 1
[ "$(cat built complaint)" = 'depot: note: dropped while this build ran' ]

# A killed build is called off, and the next one isn't misled by what it had scanned.
depot build note --steps 1
start_slow_build
kill -9 "$builder"
expect_builder_exit 137
depot drop note
[ "$(depot build)" = '' ] && [ "$(depot status)" = 'tram: ready' ] || fail 'the index came back'
[ "$(depot list | cksum)" = "$table" ] || fail 'an order changed'

depot delete 1
[ "$(depot build note --batch-size 50000)" = 'note: ready' ]
depot verify
echo "a drop read and wrote $extra bytes"
