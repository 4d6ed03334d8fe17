#!/bin/sh
# Kills the built program again and again during a relay of handovers. Operator N commits edit N + 1
# and hands the rest on, so the committed documents say who has to own what.
set -eu

edits=600
padding=$(printf '%8000s' '' | tr ' ' x)  # This makes the log long enough for a checkpoint.

expect_equal() {
  [ "$2" -eq "$3" ] || { echo "$1: expected $3, but got $2"; exit 1; }
}

"$PROGRAM" plant init
{
  echo "op0: begin relay"
  for n in $(seq "$edits"); do echo "op0: set relay form/$n $padding"; done
} | "$PROGRAM" plant run > /dev/null

mkfifo replies
made=0
for round in $(seq 20); do
  for n in $(seq "$made" $((made + 25))); do
    echo "op$n: hand-over relay --to op$((n + 1)) --commit @$((n + 1))"
  done > relay

  # Each handover replies with two lines. The kill comes once `round` of them have been reported.
  "$PROGRAM" plant run < relay > replies &
  exec 3< replies
  head -n $((2 * round)) <&3 > /dev/null
  kill -9 $! 2> /dev/null || true
  wait $! 2> /dev/null || true
  exec 3<&-

  reported=$((made + round))
  made=$(($("$PROGRAM" plant list | wc -l)))
  [ "$made" -ge "$reported" ] || { echo "$reported were reported, but $made were kept"; exit 1; }

  "$PROGRAM" plant sheet > sheet
  [ "$(grep 'owned by' sheet)" = "relay, owned by op$made" ]
  expect_equal "open edits" "$(grep -c '^    @' sheet)" $((edits - made))
  expect_equal "write locks" "$(grep -c '^    write ' sheet)" $((edits - made))

  seq -f 'try history form/%g' "$edits" | "$PROGRAM" plant run | grep '^  committed' > committers
  seq -f '  committed by op%g from relay' 0 $((made - 1)) | diff - committers
done
