#!/bin/sh
# Loads orders beside a note of 1 MB, and again with that note out of the way or short.
# It compares the bytes that they read, which unlike their times don't depend on the machine.
set -eu

fail() { echo "$1"; exit 1; }

adds_up_to() { seq 2 "$1" | sed 's/.*/{"op":"add","id":&,"note":"job &"}/'; }

# Takes the order that has the note, how often the note repeats, and any index. A shell's count of
# bytes read takes in those of each child that has ended.
bytes_read_by_load() {
  rm -rf d
  "$PROGRAM" d init
  [ -z "$3" ] || "$PROGRAM" d build "$3" > /dev/null
  awk -v id="$1" -v times="$2" 'BEGIN {
    printf "{\"op\":\"add\",\"id\":%d,\"note\":\"", id
    while (times--) printf "brake log "
    print "\"}"
  }' | "$PROGRAM" d apply > /dev/null

  sh -ec '"$PROGRAM" d apply < orders > /dev/null; sed -n "s/^rchar: //p" /proc/$$/io'
}

compare() {
  echo "a load read $1 bytes, and its quick twin $2"
  [ "$1" -lt $(($2 * 5 / 4)) ] || fail 'the long note slowed the load'
}

adds_up_to 1000000 > orders
compare "$(bytes_read_by_load 2000000 100000 '')" "$(bytes_read_by_load 1 100000 '')"

adds_up_to 200000 > orders
compare "$(bytes_read_by_load 1 100000 note)" "$(bytes_read_by_load 1 1 note)"
