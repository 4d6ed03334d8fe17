HANDOVER SHEET

Owner  Transaction  Open edits
bob    pump         2

pump, owned by bob
  Edits
    @1 by ann: set isolation "breaker open"
    @5 by ann: set log "belt fitted"
      read rules
    read for the next edit: log, rules
  Locks
    write  isolation
    write  log
    read   rules
  History
    2027-01-08 02:03 UTC  ann began pump
    2027-01-08 02:03 UTC  ann dropped @3 (isolation) from pump
    2027-01-08 02:03 UTC  ann handed pump to bob
    2027-01-08 02:03 UTC  bob dropped @2 (permit), @4 (log) from pump
