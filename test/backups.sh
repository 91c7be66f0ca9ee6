#!/bin/sh
# Runs the backup command that the documents give, as they give it.
set -eu

fail() { echo "$1"; exit 1; }

top=$(dirname "$0")/..
backup=$(grep -ho '[^`]*flock DIR[^`]*COPY[^`]*' "$top/README.md" "$top/NOTES.md")

back_up() { DIR=$1 COPY=$2 sh -c "$(echo "$backup" | sed 's/DIR/"$DIR"/g; s/COPY/"$COPY"/g')"; }

"$PROGRAM" real init
"$PROGRAM" real add 1 > /dev/null
ln -s real d
back_up d copy
"$PROGRAM" d delete 1 > /dev/null
"$PROGRAM" copy get 1 > /dev/null || fail 'the backup through a link is no separate copy'

back_up real twice
if back_up real twice 2> /dev/null; then fail 'a second backup went inside the first'; fi
