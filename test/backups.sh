#!/bin/sh
# Runs the commands that README.md gives for making a backup and restoring it.
set -eu
. "$(dirname "$0")/helpers.sh"

trap 'touch stop; wait' EXIT

# Runs the command in README.md that begins with a word, for a DIR and a COPY.
documented() {
  command=$(sed -n "/^    $1 .*COPY/,/^$/p" "$(dirname "$0")/../README.md" |
    sed 's/DIR/"$DIR"/g; s/COPY/"$COPY"/g; s/depot/"$PROGRAM"/')
  DIR=$2 COPY=$3 sh -c "$command"
}

back_up() { documented mkdir "$@"; }
restore() { documented depot "$@"; }
count() { "$PROGRAM" "$1" search --count; }
modes() { (cd "$1" && stat -c %a . head); }

(umask 007 && "$PROGRAM" real init)
"$PROGRAM" real build note > /dev/null
ln -s real d
ln -s "$PWD/d" 'link to a link'

# The editor adds 100,000 orders, and then keeps updating them.
awk 'BEGIN {
  for (i = 0; i % 100 != 0 || (getline line < "stop") < 0; i++)
    printf "{\"op\":\"%s\",\"id\":%d,\"note\":\"job %d\"}\n",
      i < 100000 ? "add" : "update", i % 100000 + 1, i
}' | "$PROGRAM" d apply > acknowledged &
editor=$!

# However the store is named, the copy is sound, has what was acknowledged, and stays as it is.
for round in 1 2 3 4 5; do
  for store in real real/ d d/ "$PWD/d" 'link to a link'; do
    at_least=$(grep -c added acknowledged || true)
    (umask 077 && back_up "$store" 'the copy') || fail "$store: the backup failed"
    copied=$(count 'the copy')
    [ "$copied" -ge "$at_least" ] || fail "$store: the backup lacks an acknowledged edit"
    "$PROGRAM" 'the copy' verify > /dev/null || fail "$store: the backup isn't sound"
    [ "$(modes 'the copy')" = "$(modes real)" ] || fail "$store: the backup has other permissions"

    "$PROGRAM" real add $((1000000000 + copied)) > /dev/null
    [ "$(count 'the copy')" -eq "$copied" ] || fail "$store: the backup is no separate copy"
    rm -r 'the copy'
  done
done

touch stop
wait "$editor"

# Whatever has the destination's name, the backup fails and changes nothing there.
mkdir taken taken/empty
back_up real taken/earlier
echo text > taken/file
ln -s empty taken/link
ln -s nowhere taken/dangling
"$PROGRAM" real delete 1 > /dev/null

before=$(tar -c taken | cksum)
for destination in taken/* taken/earlier/ taken/link/; do
  if back_up d "$destination" 2> /dev/null; then fail "$destination was taken for free"; fi
  [ "$(tar -c taken | cksum)" = "$before" ] || fail "$destination was changed"
done

if back_up misspelled nothing 2> /dev/null || [ -e misspelled ]; then
  fail 'a store that is missing was backed up'
fi

if restore real taken/empty 2> /dev/null; then fail 'an empty folder was restored'; fi
restore real taken/earlier > /dev/null
"$PROGRAM" d get 1 > /dev/null || fail "the restore didn't bring an order back"
if "$PROGRAM" real.old get 1 2> /dev/null; then fail "the store that was replaced wasn't kept"; fi
"$PROGRAM" d delete 2 > /dev/null
"$PROGRAM" taken/earlier get 2 > /dev/null || fail 'the restored store is no separate copy'
