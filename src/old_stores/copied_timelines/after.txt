# These are left in the log.
ann: hand-over valve --to bob
bob: split fan permit --into seal
bob: join valve seal
