#!/bin/sh
# Tests the built program, $PROGRAM, on real files. It runs in an empty folder.
set -eu

"$PROGRAM" plant init
"$PROGRAM" plant --as ann begin pump
"$PROGRAM" plant --as ann set pump permit "$(printf 'two\nlines')"

code=0
"$PROGRAM" plant --as ann set pump permit "$(printf 'not UTF-8 \377')" || code=$?
[ "$code" = 2 ]

"$PROGRAM" plant --as ann commit pump
"$PROGRAM" plant get permit > permit
printf 'two\nlines\n' | diff - permit

"$PROGRAM" demo init
"$PROGRAM" demo run < "$(dirname "$0")/../demo/shift-change.txt"
"$PROGRAM" demo sheet | grep -qx 'pump, owned by bob'
[ "$("$PROGRAM" demo get permit/7)" = 'work may start under isolation 12' ]

# Eight operators work at once. Each command waits for its turn, and none is lost.
"$PROGRAM" busy init
for operator in 1 2 3 4 5 6 7 8; do
  (
    "$PROGRAM" busy --as "op$operator" begin "job$operator"
    for n in $(seq 25); do "$PROGRAM" busy --as "op$operator" set "job$operator" "$operator/$n" ok; done
    "$PROGRAM" busy --as "op$operator" commit "job$operator"
  ) > /dev/null &
done
wait
[ "$("$PROGRAM" busy list | wc -l)" -eq 200 ]
