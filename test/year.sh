#!/bin/sh
# Commits a year's paperwork, and looks at its record. Edit N writes form N mod 5,000, having read
# the forms on either side of that.
set -eu

"$PROGRAM" plant init
awk 'BEGIN {
  for (n = 1; n <= 50000; n++) {
    if (n % 10 == 1) print "ann: begin job"
    printf "ann: read job form/%d form/%d\n", (n - 1) % 5000, (n + 1) % 5000
    printf "ann: set job form/%d %0100d\n", n % 5000, n
    print "ann: release job"
    if (n % 10 == 0) print "ann: hand-over job --to bob\nbob: commit job"
  }
}' | "$PROGRAM" plant run > /dev/null

[ "$("$PROGRAM" plant get form/7 --at @7)" = "$(printf '%0100d' 7)" ]

"$PROGRAM" plant history form/7 | tail -n 4 > newest
diff - newest <<LINES
  read form/6 as @45006 left it
  read form/8 as @40008 left it
  held by ann, bob
  committed by bob from job
LINES

# Each form but the last to be written read one that changed just afterward. The first also read
# the last.
"$PROGRAM" plant stale > stale
awk 'BEGIN {
  print "form/1: @45001 read form/0, since changed by @50000"
  for (n = 1; n < 5000; n++) {
    printf "form/%d: @%d read form/%d, since changed by @%d\n", n, 45000 + n, (n + 1) % 5000, 45001 + n
  }
}' | LC_ALL=C sort -t : -k 1,1 -k 2 | diff - stale

# Every edit is on record once.
seq -f 'history form/%g' 0 4999 | "$PROGRAM" plant run | sed -n 's/^@\([0-9]*\) .*/\1/p' | sort -n > numbers
seq 50000 | diff - numbers

# Every command reads the log, so that mustn't grow with the record.
[ "$(cat plant/steps.* | wc -c)" -lt 2000000 ]
