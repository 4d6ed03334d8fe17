#!/bin/sh
# Runs each command on a transaction of 5,000 edits, of which each read the one before.
set -eu

edits=5000

"$PROGRAM" plant init
{
  echo "begin outage"
  for n in $(seq "$edits"); do
    echo "read outage form/$((n - 1))"
    echo "set outage form/$n 'step $n is signed off'"
    echo "release outage"
  done
} | "$PROGRAM" plant --as ann run > /dev/null

# The refusal has a heading, and a reason for each of the other edits.
if "$PROGRAM" plant check outage "@$edits" 2> refusal; then exit 1; fi
[ "$(wc -l < refusal)" -eq "$edits" ]

# Nor can the first be dropped without all the others. The newer half can go, in a copy.
if "$PROGRAM" plant --as ann drop outage @1 2> refusal; then exit 1; fi
[ "$(wc -l < refusal)" -eq "$edits" ]
cp -R plant spare
"$PROGRAM" spare --as ann drop outage $(seq -f 'form/%g' $((edits / 2 + 1)) "$edits") > /dev/null
[ "$("$PROGRAM" spare sheet | grep -c '^    write ')" -eq $((edits / 2)) ]

"$PROGRAM" plant run > /dev/null <<SCRIPT
ann: split outage @1 --into all --with-extras
ann: join outage all
ann: hand-over outage --to bob --commit @$((edits / 2)) --with-extras
SCRIPT
[ "$("$PROGRAM" plant sheet | grep -c '^    @')" -eq $((edits / 2)) ]

# Someone has read only the top of a sheet that's too long for a pipe. That holds up nobody.
# The runtime grows a pipe to 1 MiB, so the sheet has to be longer than that.
printf 'bob: set outage form/%s "%2000000s"\n' "$edits" '' | "$PROGRAM" plant run > /dev/null
mkfifo pager
"$PROGRAM" plant sheet > pager &
exec 3< pager
read -r _ <&3
timeout 60 "$PROGRAM" plant get form/1 > /dev/null
cat <&3 > /dev/null
wait $!

"$PROGRAM" plant --as bob commit outage > /dev/null
[ "$("$PROGRAM" plant list | wc -l)" -eq "$edits" ]
