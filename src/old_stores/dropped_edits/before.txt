# This drop is in the checkpoint's history.
ann: begin pump
ann: set pump isolation "breaker open"
ann: read pump isolation rules
ann: set pump permit "work may start"
ann: set pump isolation "meant for the log"
ann: drop pump @3
