#!/bin/sh
# Tries the built program, $PROGRAM, on a real disk. It runs in an empty folder.
set -eu
. "$(dirname "$0")/helpers.sh"

# Checks that the command succeeds, and prints the text that comes before it.
expect_output() {
  expected=$1
  shift
  actual=$(depot "$@")
  [ "$actual" = "$expected" ] || fail "$*: expected '$expected', but got '$actual'"
}

expect_output '' init
expect_output 'added 17' add 17 --tram 204 --defect BRK-02 --note 'Bremse "schleift" ß'
order='{"id":17,"tram":"204","defect":"BRK-02","status":"","mechanic":"","note":"Bremse \"schleift\" ß"}'
expect_output "$order" get 17
expect_output 'deleted 17' delete 17
expect_output '' list

# A group can share a store, so none of its files may be private to whoever made it.
(umask 002 && "$PROGRAM" shared init)
if ls -l shared | grep '^-' | grep -v '^-rw-rw-r--'; then exit 1; fi

# That holds for a segment too, even if whoever writes it keeps their own files private.
(umask 077 && seq 5000 | sed 's/.*/{"op":"add","id":&}/' | "$PROGRAM" shared apply > /dev/null)
ls shared/*.segment > /dev/null
if ls -l shared | grep '^-' | grep -v '^-rw-rw-r--'; then exit 1; fi

# Checks the exit code of a command whose output goes to a full disk.
expect_lost_output() {
  status=0
  depot "$@" > /dev/full 2> /dev/null || status=$?
  [ "$status" -eq 3 ] || fail "$* > /dev/full: expected exit code 3, but got $status"
}

expect_output 'added 1' add 1 --defect BRK
for command in 'build defect' list 'get 1' 'find defect BRK' search 'search --count' status verify \
  'add 2' 'drop defect'; do
  expect_lost_output $command
done

# A reader that has seen enough isn't an error to report.
"$PROGRAM" shared list 2> complaints | head -n 1 > /dev/null
[ ! -s complaints ] || fail "$(cat complaints)"

# A name typed on a Latin-1 terminal is refused, as apply refuses it, and isn't saved garbled.
status=0
depot add 3 --mechanic "$(printf 'M\374ller')" 2> /dev/null || status=$?
[ "$status" -eq 2 ] || fail "text that isn't UTF-8: exit code $status"
