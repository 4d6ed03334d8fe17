HANDOVER SHEET

Owner  Transaction  Open edits
bob    drive        3
di     idle         2
di     paint        0

drive, owned by bob
  Edits
    @21 by bob: set guard "refitted"
      read checklist
    @22 by bob: delete lamp
      read checklist
    @23 by bob: set belt "tensioned"
  Locks
    write  belt
    write  guard
    write  lamp
    read   checklist
  History
    2027-01-07 23:49 UTC  ann began pump
    2027-01-07 23:49 UTC  ann committed @7 (order) from pump
    2027-01-07 23:49 UTC  bob began fan
    2027-01-07 23:49 UTC  bob committed @10 (notice), @12 (tag) from fan
    2027-01-07 23:49 UTC  ann split @14 (stores) from pump into spares for cy
    2027-01-07 23:49 UTC  ann committed @5 (isolation) and handed pump to bob
    2027-01-07 23:49 UTC  bob handed pump to bob
    2027-01-07 23:49 UTC  bob joined pump into fan
    2027-01-07 23:49 UTC  bob split @8 (order), @15 (log) from fan into seal for ann
    2027-01-07 23:49 UTC  bob committed @9 (roster) from fan
    2027-01-08 01:10 UTC  bob split @21 (guard), @22 (lamp), @23 (belt) from fan into drive for bob

idle, owned by di
  Edits
    @24 by di: set gland "checked"
      read gland, roster
    @25 by di: set rounds "done"
      read roster
    read for the next edit: roster
  Locks
    write  gland
    write  rounds
    read   roster
  History
    2027-01-07 23:49 UTC  cy began idle
    2027-01-07 23:49 UTC  cy committed @20 (lamp) and handed idle to di

paint, owned by di
  History
    2027-01-07 23:49 UTC  di began paint
