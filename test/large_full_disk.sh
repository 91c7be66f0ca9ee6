#!/bin/sh
# Drops an index on a million orders, while a limit of 20 MB on a file stands in for a full disk.
set -eu

depot() { "$PROGRAM" orders "$@"; }
fail() { echo "$1"; exit 1; }

limited() { (ulimit -f 40000 && depot "$@"); }
adds() { seq "$1" "$2" | sed 's/.*/{"op":"add","id":&,"note":"job &"}/'; }
segment_bytes() { cat orders/*.segment | wc -c; }

depot init
adds 1 1000000 | depot apply > /dev/null
without_note=$(segment_bytes)
depot build note --batch-size 50000
limited drop note

# A shell's count of bytes written takes in those of each child that has ended. One try writes 20 MB.
adds 1000001 1020000 > input
written=$(sh -c 'ulimit -f 40000; "$PROGRAM" orders apply < input > said 2> complaint
  sed -n "s/^wchar: //p" /proc/$$/io')
[ "$(wc -l < said)" -eq 20000 ] || fail "only $(wc -l < said) adds went through"
[ "$(wc -l < complaint)" -eq 1 ] && grep -q 'too large' complaint || fail "it said: $(cat complaint)"
[ "$written" -lt 35000000 ] || fail "20,000 adds wrote $written bytes"

# Nor does an edit fail because the complaint can't be printed.
adds 1020001 1025000 | limited apply > /dev/null 2> /dev/full

adds 1025001 1030000 | depot apply > /dev/null
[ "$(segment_bytes)" -lt $((without_note * 105 / 100)) ] || fail "the disk space didn't come back"
[ "$(depot verify)" = 'table: 1,030,000 orders' ]
