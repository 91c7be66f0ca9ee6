#!/bin/sh
# Drops an index on a million orders, while a limit of 20 MB on a file stands in for a full disk.
set -eu
. "$(dirname "$0")/helpers.sh"

limited() { (ulimit -f 40000 && "$@"); }

depot init
adds 1 1000000 | depot apply > /dev/null
without_note=$(segment_bytes)
depot build note --batch-size 50000
limited depot drop note

# One try to get the space back writes 20 MB.
adds 1000001 1020000 > input
written=$(limited count_bytes w apply < input 2> complaint) || fail "it said: $(cat complaint)"
[ "$(wc -l < said)" -eq 20000 ] || fail "only $(wc -l < said) adds went through"
[ "$written" -lt 35000000 ] || fail "20,000 adds wrote $written bytes"

# It complains once. In a development build, Stet's runtime also has a line on the failed write.
sed '/^Disk.write_at failed: too_large (said once an hour)$/d' complaint > its_own
[ "$(wc -l < its_own)" -eq 1 ] && grep -q 'too large' its_own || fail "it said: $(cat complaint)"

# Nor does an edit fail because the complaint can't be printed.
adds 1020001 1025000 | limited depot apply > /dev/null 2> /dev/full

adds 1025001 1030000 | depot apply > /dev/null
[ "$(segment_bytes)" -lt $((without_note * 105 / 100)) ] || fail "the disk space didn't come back"
[ "$(depot verify)" = 'table: 1,030,000 orders' ]
