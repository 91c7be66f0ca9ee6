#!/bin/sh
# Sends each command's output to a full disk, and a long list to a pipe that's closed early.
set -eu
. "$(dirname "$0")/helpers.sh"

# Checks the exit code of a command whose output goes to a full disk.
expect_lost_output() {
  status=0
  depot "$@" > /dev/full 2> /dev/null || status=$?
  [ "$status" -eq 3 ] || fail "$* > /dev/full: expected exit code 3, but got $status"
}

depot init
[ "$(depot add 1 --defect BRK)" = 'added 1' ]
for command in 'build defect' list 'get 1' 'find defect BRK' search 'search --count' status verify \
  'add 2' 'drop defect'; do
  expect_lost_output $command
done

# A reader that has seen enough isn't an error to report.
adds 3 5000 | depot apply > /dev/null
depot list 2> complaints | head -n 1 > /dev/null
[ ! -s complaints ] || fail "$(cat complaints)"
