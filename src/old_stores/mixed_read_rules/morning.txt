# A read that the first build left unused stands behind two edits, until it's released.
cy: abort spares
ann: commit seal
bob: set fan guard "refitted"
bob: delete fan lamp
bob: release fan
bob: set fan belt "tensioned"
bob: split fan guard lamp belt --into drive
bob: abort fan

# An edit ends the read of its own document, and of no other.
di: read idle gland roster
di: set idle gland "checked"
di: set idle rounds "done"
