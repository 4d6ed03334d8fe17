# Some documents are committed, and a name is used again after a commit and after an abort.
ann: begin pump
ann: set pump rules "edition 4"
ann: set pump notice "to be withdrawn"
ann: set pump roster "day shift"
ann: commit pump
bob: begin pump
bob: set pump rules "never committed"
bob: abort pump
ann: begin pump

# An edit has only the reads since the one before, so the order commits ahead of what the permit read.
ann: set pump isolation "breaker open"
ann: read pump isolation rules
ann: read pump missing rules
ann: set pump permit "draft"
ann: set pump order "new seal"
ann: commit-part pump order

# Another transaction shares a read, and writes what was committed early and what was released.
bob: begin fan
bob: read fan rules order
bob: set fan order "two seals"
ann: read pump roster
ann: release pump
bob: set fan roster "night shift"

# Deletes, an empty text, and two edits to one document of which only the first commits.
bob: delete fan notice
bob: delete fan never-made
bob: set fan tag ""
bob: set fan tag "hung by Zoë"
bob: commit-part fan notice @12

# Unused reads stay with the original in a split. Both halves have read the rules.
ann: read pump rules
ann: set pump stores "a spare gasket"
ann: read pump drawing
ann: split pump stores --into spares --to cy
cy: read spares catalogue
