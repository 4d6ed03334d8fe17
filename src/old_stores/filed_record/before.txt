# These entries are filed, along with the texts from before the record.
ann: commit seal
di: read idle gland order
di: delete idle gland
di: set idle rounds "done"
di: hand-over idle --to ann --commit gland
