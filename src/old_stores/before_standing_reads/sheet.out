HANDOVER SHEET

Owner  Transaction  Open edits
ann    seal         2
bob    fan          4
cy     spares       2
di     idle         0
di     paint        0

seal, owned by ann
  Edits
    @8 by bob: set order "two seals"
      read order, rules
    @15 by bob: set log "seal on order"
      read drawing
  Locks
    write  log
    write  order
    read   drawing
    read   rules
  History
    2027-01-07 23:49 UTC  ann began pump
    2027-01-07 23:49 UTC  ann committed @7 (order) from pump
    2027-01-07 23:49 UTC  bob began fan
    2027-01-07 23:49 UTC  bob committed @10 (notice), @12 (tag) from fan
    2027-01-07 23:49 UTC  ann split @14 (stores) from pump into spares for cy
    2027-01-07 23:49 UTC  ann committed @5 (isolation) and handed pump to bob
    2027-01-07 23:49 UTC  bob handed pump to bob
    2027-01-07 23:49 UTC  bob joined pump into fan
    2027-01-07 23:49 UTC  bob split @8 (order), @15 (log) from fan into seal for ann

fan, owned by bob
  Edits
    @6 by ann: set permit "draft"
      read isolation, missing, rules
    @11 by bob: delete never-made
    @13 by bob: set tag "hung by Zoë"
    @16 by bob: set isolation "breaker closed"
      read permit
      depends on @6
    read for the next edit: checklist
  Locks
    write  isolation
    write  never-made
    write  permit
    write  tag
    read   checklist
    read   missing
    read   rules
  History
    2027-01-07 23:49 UTC  ann began pump
    2027-01-07 23:49 UTC  ann committed @7 (order) from pump
    2027-01-07 23:49 UTC  bob began fan
    2027-01-07 23:49 UTC  bob committed @10 (notice), @12 (tag) from fan
    2027-01-07 23:49 UTC  ann split @14 (stores) from pump into spares for cy
    2027-01-07 23:49 UTC  ann committed @5 (isolation) and handed pump to bob
    2027-01-07 23:49 UTC  bob handed pump to bob
    2027-01-07 23:49 UTC  bob joined pump into fan
    2027-01-07 23:49 UTC  bob split @8 (order), @15 (log) from fan into seal for ann
    2027-01-07 23:49 UTC  bob committed @9 (roster) from fan

spares, owned by cy
  Edits
    @14 by ann: set stores "a spare gasket"
      read rules
    @18 by cy: set handwheel "painted"
    read for the next edit: catalogue, colours
  Locks
    write  handwheel
    write  stores
    read   catalogue
    read   colours
    read   rules
  History
    2027-01-07 23:49 UTC  ann began pump
    2027-01-07 23:49 UTC  ann committed @7 (order) from pump
    2027-01-07 23:49 UTC  ann split @14 (stores) from pump into spares for cy
    2027-01-07 23:49 UTC  cy began valve
    2027-01-07 23:49 UTC  cy committed @17 (gland) from valve
    2027-01-07 23:49 UTC  cy split @18 (handwheel) from valve into paint for cy
    2027-01-07 23:49 UTC  cy joined paint into spares

idle, owned by di
  History
    2027-01-07 23:49 UTC  cy began idle
    2027-01-07 23:49 UTC  cy committed @20 (lamp) and handed idle to di

paint, owned by di
  History
    2027-01-07 23:49 UTC  di began paint
