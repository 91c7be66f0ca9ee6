#!/bin/sh
# Asks the daily questions of a million orders, from the table and then through indexes.
set -eu
. "$(dirname "$0")/helpers.sh"
export LC_ALL=C

depot init
awk 'BEGIN {
  for (id = 1; id <= 1000000; id++)
    printf "{\"op\":\"add\",\"id\":%d,\"tram\":\"%d\",\"defect\":\"%s-%d\",\"status\":\"%s\"}\n",
      id, 100 + id % 218, id % 5 ? "DOOR" : "BRK", id % 97, id % 137 ? "done" : "open"
}' | depot apply > /dev/null

depot list > table
grep '"tram":"204".*"status":"open"' table > open_on_204
grep '"defect":"BRK' table | grep -cv '"status":"done"' > brake_jobs
cut -d '"' -f 10 table | sort | uniq -c | sort -k 1,1nr -k 2,2 |
  awk '{ printf "{\"defect\":\"%s\",\"count\":%d}\n", $2, $1 }' > by_defect

# Takes what the search should read, a file with its answer, and its arguments.
expect_search() {
  source=$1 answer=$2
  shift 2
  depot search "$@" --explain > found 2> said
  cmp "$answer" found
  [ "$(cat said)" = "depot: read the $source" ] || fail "$*: $(cat said)"
}

ask_all() {
  expect_search "$1" open_on_204 tram=204 status=open
  expect_search "$1" table 'tram^='
  expect_search "$1" by_defect 'tram^=' --count-by defect
  expect_search "$2" brake_jobs 'defect^=BRK' 'status!=done' --count
}

ask_all table table
for index in tram,status defect; do depot build "$index" --batch-size 50000; done
ask_all 'index on tram,status' 'index on defect'

# Beyond opening the store, it needs a few blocks of 4 KB for each of its 34 orders.
by_search=$(count_bytes r search tram=204 status=open)
by_get=$(count_bytes r get 1)
extra=$((by_search - by_get))
[ "$extra" -lt 500000 ] || fail "a search for $(wc -l < open_on_204) orders read $extra bytes"
echo "a search for $(wc -l < open_on_204) orders read $extra bytes"
