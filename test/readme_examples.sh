#!/bin/sh
# Runs README.md's examples in order, and checks that each prints what's shown below it.
set -eu
. "$(dirname "$0")/helpers.sh"

mkdir bin
ln -s "$PROGRAM" bin/depot
PATH=$PWD/bin:$PATH

sed -n '/^    \$ /,/^$/s/^    //p' "$(dirname "$0")/../README.md" > shown
sed -n 's/^\$ //p' shown > commands
[ -s commands ] || fail 'README.md has no examples'

while read -r command; do
  echo "\$ $command"
  sh -c "$command" < /dev/null 2>&1 || fail "$command failed"
done < commands > printed

diff shown printed
