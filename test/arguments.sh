#!/bin/sh
# Passes real arguments, in UTF-8 and not, and checks that an order is saved as typed or refused.
set -eu
. "$(dirname "$0")/helpers.sh"

# Checks that the command succeeds, and prints the text that comes before it.
expect_output() {
  expected=$1
  shift
  actual=$(depot "$@")
  [ "$actual" = "$expected" ] || fail "$*: expected '$expected', but got '$actual'"
}

expect_output '' init
expect_output 'added 17' add 17 --tram 204 --defect BRK-02 --note 'Bremse "schleift" ß'
order='{"id":17,"tram":"204","defect":"BRK-02","status":"","mechanic":"","note":"Bremse \"schleift\" ß"}'
expect_output "$order" get 17
expect_output 'deleted 17' delete 17
expect_output '' list

# A name typed on a Latin-1 terminal is refused, as apply refuses it, and isn't saved garbled.
status=0
depot add 3 --mechanic "$(printf 'M\374ller')" 2> /dev/null || status=$?
[ "$status" -eq 2 ] || fail "text that isn't UTF-8: exit code $status"
