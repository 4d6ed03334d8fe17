#!/bin/sh
# Keeps one transaction open for a year, in three ways, and tries commands as each store ages.
#
# They should take under half a second. The limit here is on CPU time, and leaves room for a slow
# machine. It still stops any whose cost grows with the square of the history.
set -eu

# Each of these prints a fifth of its year, as a script.
splits() {
  awk 'BEGIN { for (i = 0; i < 8600; i++) { d = "d" i % 5000
    printf "set desk %s %0100d\nsplit desk %s --into job\ncommit job\n", d, i, d } }'
}

joins() {
  awk 'BEGIN { for (i = 0; i < 9000; i++) { d = "d" i % 5000
    printf "begin job\nset job %s %0100d\njoin desk job\ncommit-part desk %s\n", d, i, d } }'
}

shifts() {
  awk 'BEGIN {
    split("ann bob cy", crew)
    for (shift = 0; shift < 219; shift++) {
      who = crew[shift % 3 + 1]
      for (edit = 0; edit < 46; edit++) {
        d = "d" i++ % 5000
        printf "%s: set desk %s %0100d\n", who, d, i
        if (edit < 2) printf "%s: split desk %s --into job\n%s: join desk job\n", who, d, who
        printf "%s: commit-part desk %s\n", who, d
      }
      printf "%s: hand-over desk --to %s\n", who, crew[(shift + 1) % 3 + 1]
    }
  }'
}

promptly() {
  (ulimit -t 2; exec "$PROGRAM" "$@") || { echo "failed or too slow: $*" >&2; exit 1; }
}

age() {
  for _ in 1 2 3 4 5; do
    "$1" | "$PROGRAM" "$1" --as ann run > /dev/null
    promptly "$1" get d1 > /dev/null
    promptly "$1" stale > /dev/null
    promptly "$1" --as ann release desk > /dev/null
    promptly "$1" sheet > "$1.sheet"
  done
}

runs=
for workload in splits joins shifts; do
  "$PROGRAM" "$workload" init
  "$PROGRAM" "$workload" --as ann begin desk
  age "$workload" &
  runs="$runs $!"
done

failed=0
for run in $runs; do wait "$run" || failed=1; done
[ "$failed" -eq 0 ]

# The sheet has every line of the history.
[ "$(grep -c ' UTC  ' splits.sheet)" -eq $((1 + 43000)) ]
[ "$(grep -c ' UTC  ' joins.sheet)" -eq $((1 + 3 * 45000)) ]
[ "$(grep -c ' UTC  ' shifts.sheet)" -eq $((1 + 51 * 1095)) ]
