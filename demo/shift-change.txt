# Day shift. Ann prepares the paperwork for a new seal on feed pump 2.
ann: begin pump
ann: set pump isolation/12 "breaker 4B racked out"
ann: read pump isolation/12
ann: set pump permit/7 "work may start under isolation 12"
ann: read pump permit/7
ann: set pump order/31 "old seal removed, new seal not yet fitted"

# The request to stores doesn't rest on the isolation or the permit, so Ann releases those reads.
ann: release pump
ann: set pump stores/88 "request a spare gasket"

# Shift change. The permit is finished, but it can't commit without the isolation that it read.
try ann: hand-over pump --to bob --commit permit/7

# The request to stores stands alone, so it goes to Cy. Bob gets the unfinished work order.
ann: split pump stores/88 --into spares --to cy
ann: hand-over pump --to bob --commit permit/7 --with-extras

# The work order rests on the permit, so its lock went to Bob too.
try cy: set spares permit/7 "withdrawn"
try ann: commit pump
sheet
