# What the scripts here share. Each starts in an empty folder, with the built program in $PROGRAM.
# This file has no #! line, so that it isn't run as a test.

fail() { echo "$1" >&2; exit 1; }

depot() { "$PROGRAM" orders "$@"; }

# Prints a line for `apply` that adds each order from $1 to $2, with a short note of its own.
adds() { seq "$1" "$2" | sed 's/.*/{"op":"add","id":&,"note":"job &"}/'; }

segment_bytes() { cat orders/*.segment | wc -c; }

wait_until() {
  deadline=$(($(date +%s) + 30))
  until "$@"; do [ "$(date +%s)" -lt "$deadline" ] || fail "gave up waiting for: $*"; done
}

# Adds up the counts in a copy of /proc/PID/io on standard input. It takes r for the bytes that were
# read, w for those that were written, or rw for both.
sum_bytes() {
  awk -v kinds="$1" '$1 ~ "^[" kinds "]char" { sum += $2 } END { printf "%.0f\n", sum }'
}

# Takes r, w or rw, and then the arguments for `depot`, which has to succeed. Prints the bytes that
# it moved, and leaves its output in the file `said`. A shell's counts take in those of each child
# that has ended.
count_bytes() {
  kinds=$1
  shift
  counts=$(sh -ec '"$PROGRAM" orders "$@" > said; cat /proc/$$/io' sh "$@") || fail "$* failed"
  echo "$counts" | sum_bytes "$kinds"
}
