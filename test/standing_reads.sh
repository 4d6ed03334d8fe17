#!/bin/sh
# Makes 1,000 edits that each follow a read of the one before, with no release, so that each depends
# on all the earlier ones. Then commits them one at a time.
set -eu

edits=1000

"$PROGRAM" plant init
{
  echo "begin outage"
  for n in $(seq "$edits"); do
    echo "read outage form/$((n - 1))"
    echo "set outage form/$n 'step $n is signed off'"
  done
} | "$PROGRAM" plant --as ann run > /dev/null

[ "$("$PROGRAM" plant sheet | grep -c '^      read form/0')" -eq "$edits" ]

# The refusal has a heading, and just one reason for each of the other edits.
if "$PROGRAM" plant check outage "@$edits" 2> refusal; then exit 1; fi
[ "$(wc -l < refusal)" -eq "$edits" ]

for n in $(seq "$edits"); do
  echo "commit-part outage @$n"
done | "$PROGRAM" plant --as ann run > /dev/null
[ "$("$PROGRAM" plant list | wc -l)" -eq "$edits" ]
[ "$("$PROGRAM" plant sheet | grep -c '^    read   form/')" -eq "$edits" ]
