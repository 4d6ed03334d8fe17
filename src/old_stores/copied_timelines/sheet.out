HANDOVER SHEET

Owner  Transaction  Open edits
ann    desk         0
bob    fan          0
bob    valve        2
cy     job          0

desk, owned by ann
  History
    2027-01-08 06:10 UTC  ann began desk
    2027-01-08 06:10 UTC  ann split @1 (order) from desk into job for cy
    2027-01-08 06:10 UTC  ann split @2 (permit) from desk into job for bob
    2027-01-08 06:10 UTC  ann dropped @3 (log) from desk
    2027-01-08 06:10 UTC  cy began job
    2027-01-08 06:10 UTC  cy handed job to ann
    2027-01-08 06:10 UTC  ann joined job into desk
    2027-01-08 06:10 UTC  ann split @4 (tag) from desk into valve for ann

fan, owned by bob
  History
    2027-01-08 06:10 UTC  ann began desk
    2027-01-08 06:10 UTC  bob began fan
    2027-01-08 06:10 UTC  ann split @1 (order) from desk into job for cy
    2027-01-08 06:10 UTC  ann split @2 (permit) from desk into job for bob
    2027-01-08 06:10 UTC  bob handed fan to bob
    2027-01-08 06:10 UTC  bob joined job into fan
    2027-01-08 06:10 UTC  bob split @2 (permit) from fan into seal for bob

valve, owned by bob
  Edits
    @2 by ann: set permit "draft"
    @4 by ann: set tag "hung"
  Locks
    write  permit
    write  tag
  History
    2027-01-08 06:10 UTC  ann began desk
    2027-01-08 06:10 UTC  bob began fan
    2027-01-08 06:10 UTC  ann split @1 (order) from desk into job for cy
    2027-01-08 06:10 UTC  ann split @2 (permit) from desk into job for bob
    2027-01-08 06:10 UTC  bob handed fan to bob
    2027-01-08 06:10 UTC  ann dropped @3 (log) from desk
    2027-01-08 06:10 UTC  bob joined job into fan
    2027-01-08 06:10 UTC  cy began job
    2027-01-08 06:10 UTC  cy handed job to ann
    2027-01-08 06:10 UTC  ann joined job into desk
    2027-01-08 06:10 UTC  ann split @4 (tag) from desk into valve for ann
    2027-01-08 06:10 UTC  ann handed valve to bob
    2027-01-08 06:10 UTC  bob split @2 (permit) from fan into seal for bob
    2027-01-08 06:10 UTC  bob joined seal into valve

job, owned by cy
  History
    2027-01-08 06:10 UTC  cy began job
