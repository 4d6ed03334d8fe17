# This one is left in the log.
ann: set pump log "belt fited"
ann: set pump log "belt fitted"
ann: read pump log
ann: hand-over pump --to bob
bob: drop pump permit @4
