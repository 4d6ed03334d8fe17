refused: checklist is locked by fan, which belongs to bob
refused: permit is locked by fan, which belongs to bob
refused: @6 must go with this part
  @16 read permit as @6 left it
spares: @21 set stores "two gaskets"
fan: committed @13
fan: cy holds @6 @11 @16
spares: cy holds @6 @11 @14 @16 @18 @21
spares: committed @6 @11 @14 @16 @18 @21 and closed
seal: committed @8 @15 and closed
gland "repacked"
handwheel "painted"
isolation "breaker closed"
lamp "changed"
log "seal on order"
order "two seals"
permit "draft"
roster "night shift"
rules "edition 4"
stores "two gaskets"
tag "hung by Zoë"
