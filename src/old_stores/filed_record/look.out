fan: committed @11 @13 @16 and closed
before the record: "new seal"
@8 by bob: set order "two seals"
  read order, with no edit on record
  read rules, with no edit on record
  held by ..., bob, ann
  committed by ann from seal at 2027-01-08 01:35 UTC
@17 by cy: set gland "repacked"
  held by cy
  committed by cy from valve
@21 by di: delete gland
  read gland as @17 left it
  read order as @8 left it
  held by di
  committed by di from idle
@22 by di: set rounds "done"
  read order as @8 left it
  held by di, ann
  committed by ann from idle
@6 by ann: set permit "draft"
  read isolation as @5 left it
  read missing, with no edit on record
  read rules, with no edit on record
  held by ..., ann, bob
  committed by bob from fan
@5 by ann: set isolation "breaker open"
  held by ..., ann
  committed by ann from pump
@16 by bob: set isolation "breaker closed"
  read permit as @6 left it
  held by bob, cy
  committed by cy from fan
permit: @6 read isolation, since changed by @16
