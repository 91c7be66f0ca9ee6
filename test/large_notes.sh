#!/bin/sh
# Loads orders beside a note of 1 MB, and again with that note out of the way or short.
# It compares the bytes that they read, which unlike their times don't depend on the machine.
set -eu
. "$(dirname "$0")/helpers.sh"

# Takes the order that has the note, how often the note repeats, and any index.
bytes_read_by_load() {
  rm -rf orders
  depot init
  [ -z "$3" ] || depot build "$3" > /dev/null
  awk -v id="$1" -v times="$2" 'BEGIN {
    printf "{\"op\":\"add\",\"id\":%d,\"note\":\"", id
    while (times--) printf "brake log "
    print "\"}"
  }' | depot apply > /dev/null

  count_bytes r apply < input
}

compare() {
  echo "a load read $1 bytes, and its quick twin $2"
  [ "$1" -lt $(($2 * 5 / 4)) ] || fail 'the long note slowed the load'
}

adds 2 1000000 > input
compare "$(bytes_read_by_load 2000000 100000 '')" "$(bytes_read_by_load 1 100000 '')"

adds 2 200000 > input
compare "$(bytes_read_by_load 1 100000 note)" "$(bytes_read_by_load 1 1 note)"
