# Unused reads go with a handover, to the next owner's first edit.
ann: hand-over pump --to bob --commit isolation
bob: set pump log "seal on order"

# An edit may replace what an earlier one read. A handover may be to the owner, and commit nothing.
bob: read pump permit
bob: set pump isolation "breaker closed"
bob: hand-over pump --to bob

# A transaction stays open without edits, and an abort keeps what was committed early.
cy: begin valve
cy: set valve gland "repacked"
cy: commit-part valve gland
cy: set valve handwheel "painted"
cy: split valve handwheel --into paint
cy: set valve gland "never committed"
cy: abort valve
cy: begin idle
cy: set idle lamp "changed"
cy: hand-over idle --to di --commit lamp

# A join keeps the unused reads of both, and frees the other's name.
cy: read paint colours
cy: join spares paint
di: begin paint

# Edits of two transactions interleave after a join, and are then split another way.
bob: read fan checklist
bob: join fan pump
bob: split fan order log --into seal --to ann
bob: commit-part fan roster
