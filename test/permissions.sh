#!/bin/sh
# Checks the permissions that a real disk gives a store's files, under different umasks.
set -eu
. "$(dirname "$0")/helpers.sh"

# A group can share a store, so none of its files may be private to whoever made it.
(umask 002 && depot init)
if ls -l orders | grep '^-' | grep -v '^-rw-rw-r--'; then fail 'a file has other permissions'; fi

# That holds for a segment too, even if whoever writes it keeps their own files private.
(umask 077 && seq 5000 | sed 's/.*/{"op":"add","id":&}/' | depot apply > /dev/null)
ls orders/*.segment > /dev/null
if ls -l orders | grep '^-' | grep -v '^-rw-rw-r--'; then fail 'a file has other permissions'; fi
