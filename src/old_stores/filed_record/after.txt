# These are left in the log. The checkpoint has their former owners, known and unknown.
ann: commit idle
bob: hand-over fan --to cy --commit permit
